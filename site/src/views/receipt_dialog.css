header { display: flex; align-items: center; justify-content: space-between; gap: 1rem }
h2 { color: var(--ivory); font-size: 1.35rem }

.rubber-stamp {
  padding: 0.2rem 0.7rem;
  border: 4px double var(--tone);
  border-radius: 6px;
  color: var(--tone);
  letter-spacing: 0.1em;
  text-transform: uppercase;
  white-space: nowrap;
  rotate: -6deg;
}

.picture { height: 2.2rem; margin-bottom: 0.2rem }
dl { display: grid; grid-template-columns: 1fr 1fr; gap: 0.6rem; margin: 0 }
dd { margin: 0; font-size: 1.05rem }
.comparison { grid-auto-flow: column; grid-template-rows: repeat(3, auto) }
.verdict { color: var(--tone) }
.contradicted strong, .caution strong { color: var(--doubt) }
.reason { text-wrap: balance }
.overshoot { color: var(--doubt) }
.miscalled { color: var(--miscalled) }
