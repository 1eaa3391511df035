section { outline: none }
p, h3 { margin: 0 }

.uncompared { --tone: var(--muted-foreground) }

.finding, .uncompared {
  display: grid;
  justify-items: start;
  gap: 0.4rem;
  padding: 0.7rem 0.75rem;
  border-radius: var(--radius);
  background: color-mix(in srgb, var(--tone) 9%, transparent);
}

.finding header {
  display: flex;
  flex-wrap: wrap;
  align-items: baseline;
  justify-content: space-between;
  column-gap: 0.5rem;
  width: 100%;
}

.finding p { overflow-wrap: anywhere }
.finding h3 { font-size: inherit; color: var(--tone) }
:is(.finding, .uncompared) :is(span, p, button) { font-size: 0.78rem; font-variant-numeric: tabular-nums }
.remedy {
  width: 100%;
  height: auto;
  padding-block: 0.35rem;
  border: 1px solid color-mix(in srgb, var(--tone) 45%, transparent);
  background: var(--paper);
  white-space: normal;
}

.remedy:hover { border-color: var(--tone) }

/* A remedy's warnings are closer to it than to the next one. */
.offer { display: grid; gap: 0.3rem; width: 100% }
.offer + .offer { margin-top: 0.3rem }
.caution { display: grid; grid-template-columns: auto 1fr; gap: 0.35rem; color: var(--tone) }
.caution span { color: var(--foreground) }
.caution .widths { white-space: nowrap }
.caution b { color: var(--tone) }

.all-clear {
  display: flex;
  align-items: center;
  gap: 0.5rem;
  padding: 0.75rem;
  border-radius: var(--radius);
  background: color-mix(in srgb, currentColor 10%, transparent);
  color: light-dark(#1c6e3d, #74d69a);
}

.line-length, .gap { color: var(--tone, var(--muted-foreground)) }

.ladder {
  min-width: 0;
  margin: 0;
  padding: 0;
  list-style: none;
  font-size: 0.75rem;
  font-variant-numeric: tabular-nums;
}

.ladder li {
  display: grid;
  grid-template-columns: minmax(0, 1fr) auto 3.6rem;
  align-items: center;
  margin: 0;
  padding-block: 0.25rem;
  border-top: 1px solid var(--border);
}

.specimen { max-height: 6rem; overflow: hidden; line-height: 1.2; white-space: nowrap }
.specimen.heading, .gap.collapse { font-weight: 700 }
.gap { justify-self: end }
