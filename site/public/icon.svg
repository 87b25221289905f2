<svg xmlns="http://www.w3.org/2000/svg" viewBox="0 0 32 32"><path d="M16 20v8a3 3 0 0 1-6 0" fill="none" stroke="#6b7689" stroke-width="2" stroke-linecap="round"/><path d="M2 21Q2 9 16 9T30 21q-4.7-3-9.3 0-4.7-3-9.4 0Q6.7 18 2 21" fill="#f2b01e"/><circle cx="21" cy="5" r="4.5" fill="#e8642c"/></svg>
