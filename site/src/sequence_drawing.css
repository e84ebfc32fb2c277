.sequence {
  --unit-height: 3.375rem;
  --lane-height: 1.25rem;
  display: grid;
  gap: 0.75rem;
  overflow-x: auto;
  print-color-adjust: exact;
}

.belt { display: flex; min-width: min-content }

.lane-names {
  position: sticky;
  inset-inline-start: 0;
  z-index: 1;
  display: grid;
  grid-template-columns: minmax(0, 1fr);
  flex: 0 0 10.5rem;
  align-content: end;
  width: 10.5rem;
  padding-inline-end: 0.75rem;
  background: var(--card);
}

.lane-names:empty { display: none }
.lane-name { display: flex; align-items: center; gap: 0.375rem; height: var(--lane-height); font-size: 0.8125rem; white-space: nowrap }
.lane-name::before { content: ""; flex: none; width: 0.5rem; height: 0.5rem; border-radius: 2px; background: var(--feature) }
.lane-name span { flex: 1; overflow: hidden; text-overflow: ellipsis }
.lane-name small { color: var(--muted-foreground); font-size: 0.75rem; font-variant-numeric: tabular-nums }

/* A position is never narrower than its number. */
.position { display: flex; flex: 1 0 1.25rem; flex-direction: column; max-width: 3rem; padding-inline: 2px }
.position-number { align-self: center; height: 1.125rem; color: var(--muted-foreground); font-size: 0.6875rem; line-height: 1.2 }
.neighbor > * { opacity: 0.45 }
.position + .day-start { margin-inline-start: 3px; border-inline-start: 2px solid var(--foreground); padding-inline-start: 4px }

/* The units of a row are all as tall as its longest code needs. */
.position .carrier { flex-grow: 1 }
.carrier { display: block; min-height: var(--unit-height); margin-bottom: 0.5rem; border: 1px dashed var(--input); border-radius: 5px }

/* A freezer door above a taller one, which has the model's code along it. */
.fridge {
  --edge: color-mix(in oklab, var(--foreground) 38%, var(--card));
  position: relative;
  display: grid;
  place-items: center;
  padding-block: 1rem 0.25rem;
  border: 1px solid var(--edge);
  background: color-mix(in oklab, var(--foreground) 7%, var(--card));
  color: var(--foreground);
  text-decoration: none;
}

.fridge::before { content: ""; position: absolute; inset: 0.75rem 0 auto; border-top: 1px solid var(--edge) }
.fridge::after { content: ""; position: absolute; top: 0.1875rem; left: 0.1875rem; width: 2px; height: 0.375rem; border-radius: 1px; background: var(--edge) }
.fridge span { font-size: 0.6875rem; font-weight: 650; line-height: 1; white-space: nowrap; writing-mode: vertical-rl; text-orientation: sideways; rotate: 180deg }
.mine, .highlighted { --edge: color-mix(in oklab, var(--primary-foreground) 55%, var(--primary)); border-color: var(--primary); background: var(--primary); color: var(--primary-foreground) }
.pointed-at { outline: 2px solid var(--foreground) }

/* A two-way arrow takes the place of the freezer door's handle. */
.can-move::after {
  top: 0.125rem;
  left: 50%;
  width: min(1rem, 90%);
  height: 0.5rem;
  translate: -50%;
  background: currentColor;
  clip-path: polygon(0 50%, 32% 0, 32% 36%, 68% 36%, 68% 0, 100% 50%, 68% 100%, 68% 64%, 32% 64%, 32% 100%);
}

.mark { display: block; height: calc(var(--lane-height) - 6px); margin-block: 3px; border-radius: 3px; background: color-mix(in oklab, var(--foreground) 5%, var(--card)) }
.mark.fitted { background: var(--feature) }
.mark.blocked { background: repeating-linear-gradient(135deg, color-mix(in oklab, var(--feature) 60%, transparent) 0 1.5px, transparent 1.5px 5px) }

.legend { --unit-height: 1.375rem; --lane-height: 1.125rem; --feature: var(--muted-foreground); display: flex; flex-wrap: wrap; gap: 0.25rem 1.25rem; padding: 0; color: var(--muted-foreground); font-size: 0.8125rem; list-style: none; print-color-adjust: exact }
.legend li { display: flex; align-items: center; gap: 0.375rem; margin: 0 }
.legend .carrier { width: 0.875rem; margin: 0; padding: 0; border-radius: 3px }
.legend .fridge::before { top: 0.375rem }
.legend .fridge:not(.can-move)::after { content: none }
.legend .can-move { width: 1.25rem }
.legend .can-move::before { top: 0.75rem }
.legend .mark { width: 1.25rem }

/* On a phone, the lanes' names become a key above the units, which wrap twelve to a row. */
@media screen and (width < 40rem) {
  .sequence { --lane-height: 0.875rem }
  .belt { flex-wrap: wrap; row-gap: 0.625rem; min-width: 0 }
  .lane-names { display: flex; flex: 0 0 100%; flex-wrap: wrap; gap: 0.375rem 0.875rem; padding: 0 }
  .lane-name { height: auto; font-size: 0.75rem }
  .position { flex: 0 0 8.33%; max-width: none }
  .position:empty { display: none }
  .position + .day-start { margin-inline-start: 0; padding-inline-start: 2px }
}

/* Chromium prints a scroll bar over any box that could scroll, once it runs onto a second sheet. */
@media print {
  .sequence { display: block; overflow: visible }
  .belt { min-width: 0; break-inside: avoid }
  .belt + .belt { margin-top: 0.75rem }
  .lane-names { position: static; flex-shrink: 1; min-width: 0; padding-inline-end: 0.25rem }
  .position { flex: 1 1 0; padding-inline: 1px }
  .position-number { font-size: 0.625rem }
}
