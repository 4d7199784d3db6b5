.review-load { grid-template-rows: auto 1fr auto }

.chart {
  container-type: inline-size;
  position: relative;
  display: grid;
  grid-auto-columns: minmax(0, 1fr);
  grid-auto-flow: column;
  gap: 2px;
  height: 9rem;
  margin: 1rem 0 1.1rem;
  align-self: end;
  border-bottom: 1px solid var(--input);
}

.crowded { gap: 1px }

.day { position: relative; display: flex; flex-direction: column-reverse; min-height: 0; color: var(--muted-foreground); font-size: 0.7rem }
.day:is(:hover, :focus-visible) { background: var(--secondary) }
.day div { flex: none; background: var(--tone) }
.count { align-self: center; font-size: min(1em, 2.8cqi) }
.date { position: absolute; top: calc(100% + 0.2rem); white-space: nowrap }
.capacity { position: absolute; inset-inline: 0; border-top: 1px dashed var(--foreground); pointer-events: none }
