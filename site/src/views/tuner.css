.tuner { container-type: inline-size; padding: 0.5rem; border-radius: 8px; background: var(--card) }
figcaption { margin: 0; color: var(--muted-foreground); font-size: 0.78rem }

.bars { display: grid; grid-template-columns: repeat(7, minmax(0, 1fr)); margin-top: 0.3rem }
button { display: grid; grid-template-columns: minmax(0, 1fr); gap: 0.15rem; padding: 0.2rem 0; border-radius: 6px; font-size: 0.66rem; text-align: center; cursor: pointer }
button[aria-pressed="true"] { font-weight: 700 }

.track { position: relative; height: 6.5rem }
.bar { position: absolute; inset-inline: 15%; border-radius: 3px 3px 0 0; background: var(--tone); opacity: 0.45; transition: height 0.2s, bottom 0.2s }
.missed .bar { border-radius: 0 0 3px 3px }
:is(:hover, [aria-pressed="true"]) > .track .bar { opacity: 1 }
.zero { position: absolute; inset-inline: 0; height: 1px; margin-bottom: -1px; background: var(--input); transition: bottom 0.2s }

/* A label may be wider than its column, and is drawn over its neighbors' backgrounds. */
.net, .threshold { position: relative; justify-self: center; white-space: nowrap }
.net { color: var(--tone-text) }

/* Long labels take turns on two lines, so that each has the room of two columns. */
@container (width < 32rem) {
  .long-nets :nth-child(odd) > .net, .long-thresholds :nth-child(odd) > .threshold { margin-bottom: 1.5em }
  .long-nets :nth-child(even) > .net, .long-thresholds :nth-child(even) > .threshold { margin-top: 1.5em }
}
