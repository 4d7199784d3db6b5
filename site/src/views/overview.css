.overview { display: grid; grid-template-columns: minmax(0, 3fr) minmax(0, 2fr); gap: 1rem }

.group {
  display: grid;
  grid-template-columns: 1fr auto;
  align-items: baseline;
  gap: 0 0.5rem;
  padding: 0.55rem 0 0.7rem;
  border-top: 1px solid var(--border);
}

.group h3 { font-size: 0.88rem; justify-self: start }
.group :is(small, p) { color: var(--muted-foreground); font-size: 0.8rem }
.group :is(p, .tiles) { grid-column: 1 / -1 }

.crowd { max-height: 26rem; margin: 0 -4px; padding: 0 4px; overflow-y: auto }
.tiles { display: flex; flex-wrap: wrap; gap: 4px; margin-top: 0.35rem }
.thefts .tiles { max-height: 26rem; margin: calc(0.35rem - 4px) -4px -4px; padding: 4px 5px; overflow-y: auto }
.tiles button { min-height: 0; padding: 0; cursor: pointer; transition: scale 0.1s }
.tiles button:hover { scale: 1.2 }

.money { display: flex; align-items: stretch; gap: 0; overflow: hidden; border-radius: 4px }
.money span { background: var(--tone); transition: width 0.3s }
.whole { height: 0.9rem }

/* The dark band makes a tile look like the back of a card. */
.tile { position: relative; width: 2.6rem; height: 1.65rem }
.tile::after { content: ""; position: absolute; inset: 20% 0 62%; background: rgb(0 0 0 / 0.3) }

.person {
  display: grid;
  place-items: center;
  width: 1.65rem;
  height: 1.65rem;
  border-radius: 50%;
  background: color-mix(in srgb, var(--tone) 20%, transparent);
  color: var(--tone-text);
}

@media (width < 46rem), (64rem <= width < 74rem) {
  .overview { grid-template-columns: minmax(0, 1fr) }
}
