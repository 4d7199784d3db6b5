@import "stet/look";

@palette { color: #14635c; gray: warm }

:root {
  --font-display: "Iowan Old Style", "Palatino Linotype", Charter, Georgia, serif;
  --paper: #f5f2ea;
  --ink: #12302e;
  --lift: 0 1px 2px rgb(40 30 10 / 0.06);
  --gutter: max(clamp(0.75rem, 2vw, 1.75rem), 50vw - 48rem);
}

html, body { background: var(--paper) }
:is(h2, h3, h4, p, dl, ul, ol, figure, form, fieldset) { margin: 0 }
h2 { font-family: var(--font-display); font-size: 1.35rem; letter-spacing: -0.01em }
h3 { font-size: 0.98rem }

/* Each color means one thing, wherever it's used. */
.prevented, .action-decline { --tone: #178577; --tone-text: #0f6b60 }
.flagged, .action-review { --tone: #e9a826; --tone-text: #8f5c00 }
.missed { --tone: #d24b3e; --tone-text: #b03226 }
.honest { --tone: #6a5acd; --tone-text: #5646b8 }
.ordinary { --tone: #9aa19c; --tone-text: var(--foreground) }

@media screen and (prefers-color-scheme: dark) {
  :root { --paper: #111312; --ink: #d6e4e1 }
  .prevented, .action-decline { --tone: #3cb9a7; --tone-text: #62d4c3 }
  .flagged, .action-review { --tone: #e0a42f; --tone-text: #f0c060 }
  .missed { --tone: #e8695c; --tone-text: #ff9488 }
  .honest { --tone: #9b8ff0; --tone-text: #b8afff }
}

.badge:is(.action-decline, .action-review, .prevented, .flagged, .missed, .honest) {
  background: color-mix(in srgb, var(--tone) 16%, transparent);
  color: var(--tone-text);
}

.desk {
  display: grid;
  grid-template-columns: 25rem minmax(0, 1fr);
  gap: 1.5rem;
  padding: 1.25rem var(--gutter) 3rem;
}

.results { display: flex; flex-direction: column; gap: 1rem }
.results [role="tabpanel"] { margin: 0; padding: 0 }

.panel {
  display: grid;
  grid-template-columns: minmax(0, 1fr);
  align-content: start;
  gap: 0.9rem;
  padding: 1.1rem 1.25rem;
  border: 1px solid var(--border);
  border-radius: 12px;
  background: var(--card);
  box-shadow: var(--lift);
}

.panel hgroup { gap: 0.1rem }
.panel hgroup p { color: var(--muted-foreground) }

input.inline { display: inline-block; width: 3.8rem; height: 1.5rem; min-height: 0; padding: 0 0.35rem; font-size: inherit; text-align: end }

.legend { display: flex; flex-wrap: wrap; gap: 0.2rem 1.1rem; padding: 0; font-size: 0.82rem; list-style: none }
.legend li { display: flex; align-items: center; gap: 0.4rem; margin: 0 }
.legend li::before { content: ""; width: 0.7rem; height: 0.7rem; border-radius: 3px; background: var(--tone) }

.joiner { color: var(--muted-foreground); font-family: var(--font-display); font-size: 1rem; font-style: italic }

.rule-tag {
  display: inline-grid;
  flex: none;
  place-items: center;
  min-width: 1.45rem;
  height: 1.45rem;
  border-radius: 6px;
  background: var(--ink);
  color: var(--card);
  font-size: 0.78rem;
  font-weight: 700;
}

@media (width < 64rem) {
  .desk { grid-template-columns: minmax(0, 1fr); gap: 1rem }

  /* In one column, the scoreboard comes before the rules, and the reports after them. */
  .results { display: contents }
  .results > :first-child { order: -1 }
}

/* Beside the rules in a small window, a table needs narrower margins to keep its last column. */
@media (64rem <= width < 80rem) {
  .desk { grid-template-columns: 22.5rem minmax(0, 1fr); gap: 1rem }
  .panel :is(th, td) { padding-inline: 0.3rem }
  .panel :is(th, th button) { white-space: normal }
}
