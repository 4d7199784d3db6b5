.editor { gap: 0.7rem; padding: 1rem 1rem 0; border-color: var(--ring); outline: none }
header { display: flex; align-items: center; gap: 0.6rem }
header input:not([role="switch"]) { flex: 1; min-width: 0; font-weight: 700 }

.clause { display: grid; gap: 0.5rem; padding: 0.7rem; border-radius: 10px; background: var(--paper) }
.add { border: 1px dashed var(--input) }

.ending { display: flex; align-items: center; gap: 0.6rem }
.ending .segmented { flex: none }

footer {
  position: sticky;
  bottom: 0;
  display: flex;
  flex-wrap: wrap;
  justify-content: end;
  align-items: center;
  gap: 0.5rem;
  margin: 0;
  padding: 0.7rem 0;
  border-top: 1px solid var(--border);
  background: var(--card);
}
.effect { flex: 1; font-size: 0.85rem }
.tune { justify-self: start; font-size: 0.82rem }
.readback { font-size: 0.85rem }
.readback::first-letter { text-transform: uppercase }
