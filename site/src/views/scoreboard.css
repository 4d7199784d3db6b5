.scoreboard {
  display: grid;
  grid-template-columns: repeat(auto-fit, minmax(9.5rem, 1fr));
  gap: 1px;
  overflow: hidden;
  border: 1px solid var(--border);
  border-radius: 12px;
  background: var(--border);
  box-shadow: var(--lift);
}

.score { padding: 0.9rem 1.1rem; background: var(--card) }
dt { color: var(--foreground); font-weight: 600 }
dd { margin: 0 }
.figure { color: var(--tone-text); font-size: 2.1rem; font-weight: 700; letter-spacing: -0.03em; line-height: 1.25 }
.context { color: var(--muted-foreground); font-size: 0.82rem }
.score .change { margin-top: 0.35rem }
