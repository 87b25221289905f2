.asset {
  display: flex;
  align-items: center;
  gap: 0.6rem;
  width: 100%;
  min-height: 3.3rem;
  padding: 0.3rem 0.7rem;
  border: 1px solid var(--line);
  border-radius: 10px;
  background: white;
  color: var(--ink);
  font-weight: 400;
  line-height: 1.25;
  text-align: start;
  white-space: normal;
}

.ticket { border: var(--ticket-border); background: var(--ticket) }
.about { display: grid; flex: 1 }
.about .tag { justify-self: start; margin-top: 0.15rem }
small { color: var(--small-print); font-size: 0.76rem }

.figure { display: grid; justify-items: end; white-space: nowrap }
.figure b { font-size: 1.25rem; line-height: 1.1 }
.stage-rising { color: var(--good) }
.stage-fading { color: var(--bad) }

.odds { flex: none }
.odds text { font-size: 9px; fill: var(--small-print) }
