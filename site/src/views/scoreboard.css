.scoreboard {
  display: grid;
  grid-template-columns: repeat(4, minmax(0, 1fr));
  gap: 1px;
  overflow: hidden;
  border: 1px solid var(--border);
  border-radius: 12px;
  background: var(--border);
  box-shadow: var(--lift);
}

.score { --figure-size: 2.1rem; container-type: inline-size; padding: 0.9rem 1.1rem; background: var(--card) }
dt { color: var(--foreground); font-weight: 600 }
dd { margin: 0 }

/* A file's figures run to billions, so a long one shrinks to fit. */
.figure { color: var(--tone-text); font-size: min(var(--figure-size), 170cqi / var(--letters)); font-weight: 700; letter-spacing: -0.03em; line-height: calc(1.25 * var(--figure-size)) }
.context { color: var(--muted-foreground); font-size: 0.82rem }
.score .change { margin-top: 0.35rem; height: auto; white-space: normal; overflow-wrap: anywhere }

@media (width < 46rem), (64rem <= width < 74rem) {
  .scoreboard { grid-template-columns: repeat(2, minmax(0, 1fr)) }
  .score { --figure-size: 1.7rem; padding: 0.7rem 0.8rem }
  dt { font-size: 0.76rem }
}
