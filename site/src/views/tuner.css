.tuner { padding: 0.5rem; border-radius: 8px; background: var(--card) }
figcaption { margin: 0; color: var(--muted-foreground); font-size: 0.78rem }

.bars { display: grid; grid-template-columns: repeat(7, minmax(0, 1fr)) }
button { display: grid; grid-template-columns: minmax(0, 1fr); gap: 0.15rem; padding: 1.3rem 0 0.2rem; border-radius: 6px; font-size: 0.66rem; text-align: center; cursor: pointer }
button[aria-pressed="true"] { font-weight: 700 }

.track { display: flex; flex-direction: column; justify-content: end; height: 4.5rem; border-bottom: 1px solid var(--input) }
.bar { flex: none; margin: 0 15%; border-radius: 3px 3px 0 0; background: var(--tone); opacity: 0.45; transition: height 0.2s }
:is(:hover, [aria-pressed="true"]) > .track .bar { opacity: 1 }
.net { color: var(--tone-text) }
