.eight { display: grid; grid-template-columns: repeat(8, 1fr); gap: 0.5rem }
.call { color: var(--ink); font-size: 1.05rem }

.order li { display: flex; align-items: center; gap: 0.4rem; min-height: 2.9rem; padding: 0 0.5rem; border-radius: 10px; background: #e9e2d0 }
.order span { display: grid; line-height: 1.2 }
.order small { color: inherit }
.eight li.mine { background: #ffe9a8 }
.order li.now { background: var(--ink); color: white }

.settled { display: grid; gap: 0.3rem; padding: 0.6rem 1rem; background: var(--ticket) }

.prospects li { display: grid; justify-items: center; gap: 0.15rem; padding: 0.75rem 0.25rem; text-align: center }
.prospects b { font-size: 1.3rem }
.prospects button, .fate { height: 1.9rem; margin-top: 0.3rem }
.fate { align-content: center; font-weight: 700 }

/* A newcomer wears gray until a club takes them. */
.unsigned { --kit: #a9b2bc; --trim: #eef1f4 }

@media (width < 70rem) {
  .eight { grid-template-columns: repeat(4, 1fr) }
}

@media (width < 36rem) {
  .eight { grid-template-columns: repeat(2, 1fr) }
}
