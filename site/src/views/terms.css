.terms { padding: 0.4rem 0.7rem; border: var(--ticket-border); border-radius: 10px; background: var(--ticket) }
.title { display: flex; flex-wrap: wrap; align-items: center; justify-content: space-between; gap: 0.25rem 0.5rem }
select { width: auto }
p { margin: 0.2rem 0 0; font-size: 0.82rem; line-height: 1.3 }
