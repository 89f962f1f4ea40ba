.ledger { margin: 0; padding: 0; list-style: none; font-variant-numeric: tabular-nums }
li { display: flex; align-items: center; gap: .75rem; margin: 0; padding-block: .6rem; border-top: 1px solid var(--border) }
li:first-child { border-top: 0 }
li > div:first-child { flex: 1; min-width: 0 }
li > span { text-align: end; white-space: nowrap }
li > span:last-child { min-width: 5rem }
small { display: block; color: var(--muted-foreground); font-weight: 400 }

li.total { border-top: 3px double var(--input); font-weight: 600 }
.total > span { font-size: 1.5rem }

.track { position: relative; flex: 0 0 24%; height: .8rem; border-radius: 2px; background: var(--secondary) }
.bar { position: absolute; inset-block: 0; min-width: 2px; border-radius: 2px; background: currentColor; print-color-adjust: exact }
