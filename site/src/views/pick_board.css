.tags { display: grid; justify-items: start; gap: 0.15rem }
