.replay {
  display: flex;
  flex-direction: column;
  gap: 0.8rem;
  width: min(68rem, 100vw - 1rem);
  max-width: none;
  height: min(52rem, 100dvh - 1rem);
  max-height: none;
}

.replay > * { flex: none; margin: 0 }
.top { display: flex; flex-wrap: wrap; align-items: center; gap: 0.5rem }
.top h2 { flex: 1; font-size: 1.35rem; overflow-wrap: anywhere }
.stepper { display: flex; justify-content: space-between; align-items: center; gap: 0.5rem }
.step { min-width: 8rem; text-align: center }

.timeline { display: flex; height: 7rem; overflow-x: auto; border-bottom: 1px solid var(--input) }
.timeline button { display: flex; flex: 1; align-items: end; min-width: 4px; height: 100%; scroll-margin-inline: 3rem; padding: 0.4rem 0 0; border-radius: 0; cursor: pointer }
.timeline span { flex: 1; min-height: 4px; margin: 0 14%; border-radius: 3px 3px 0 0; background: var(--tone) }
.timeline [aria-pressed="true"] { border-radius: 5px 5px 0 0; background: none; box-shadow: inset 0 0 0 2px var(--ink) }
.timeline .future { background: var(--secondary) }
.future span { opacity: 0.4 }
.unseen { --tone: var(--accent) }

.verdict, .evidence { display: grid; grid-template-columns: repeat(auto-fit, minmax(min(24rem, 100%), 1fr)); gap: 0.6rem 1.5rem; align-items: start }
.verdict { overflow-wrap: anywhere; padding: 0.7rem 1rem; border-radius: 10px; background: color-mix(in srgb, var(--tone) 14%, transparent) }
.verdict strong { display: block; color: var(--tone-text); font-size: 1.05rem }

@media (width < 36rem) {
  .stepper { order: 1; width: 100% }
}
