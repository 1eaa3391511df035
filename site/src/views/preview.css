.preview { display: grid; grid-template: minmax(0, 1fr) auto / minmax(0, 1fr); height: 100% }

#stage { position: relative; overflow: clip; container-type: inline-size; background: var(--desk) }

/* A transform leaves the layout alone, so lines break just where they would at full size. */
.desk {
  position: absolute;
  width: calc(100% / var(--zoom));
  height: calc(100% / var(--zoom));
  padding-block: calc(20px / var(--zoom));
  overflow: auto;
  outline-offset: -2px;
  scale: var(--zoom);
  transform-origin: 0 0;
}

.sheet {
  position: relative;
  width: var(--sheet-width);
  min-height: 100%;
  margin-inline: auto;
  padding-block: 48px;
  background: var(--paper);
  box-shadow: 0 0 0 1px var(--border), 0 8px 30px rgb(0 0 0 / 0.08);
}

.ruled {
  background:
    linear-gradient(rgb(40 150 220 / 0.22) 1px, transparent 0) 0 48px / 100% var(--unit),
    var(--paper);
}

.edge {
  position: absolute;
  inset: 0 auto 0 100%;
  width: calc(16px / var(--zoom));
  cursor: ew-resize;
}

.edge::after {
  content: "";
  position: sticky;
  top: 40%;
  display: block;
  width: calc(5px / var(--zoom));
  height: calc(48px / var(--zoom));
  margin-inline: auto;
  border-radius: 99px;
  background: var(--muted-foreground);
  opacity: 0.5;
}

.edge:is(:hover, :focus-visible, .dragging)::after { opacity: 1 }

footer {
  display: flex;
  flex-wrap: wrap;
  align-items: center;
  gap: 0.25rem 1rem;
  padding: 0.4rem 1rem;
  border-top: 1px solid var(--border);
}

footer > * { font-size: 0.75rem }
#zoom { margin-inline-end: auto; font-variant-numeric: tabular-nums }
