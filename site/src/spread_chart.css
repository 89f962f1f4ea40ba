figure { margin: 0 }
figcaption { margin-top: .5rem; text-align: center; color: var(--muted-foreground); font-size: .85em }
.spread { display: grid; grid-auto-flow: column; grid-auto-columns: minmax(0, 1fr); margin: 0; padding: 0; list-style: none; text-align: center }
li { margin: 0 }
small { display: block; padding-top: .3rem; white-space: pre-line; line-height: 1.25; color: var(--muted-foreground); font-size: clamp(.6rem, 2.4vw, .8rem) }
.column { display: flex; flex-direction: column; justify-content: end; height: 7.5rem; padding-inline: 8%; border-bottom: 1px solid var(--input); font-weight: 600 }
.bar { border-radius: 3px 3px 0 0; background: currentColor; opacity: .85; print-color-adjust: exact }
.hatched { background: repeating-linear-gradient(135deg, transparent 0 5px, var(--background) 5px 7px) }
