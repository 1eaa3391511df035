article { margin-inline: auto; text-size-adjust: none; -webkit-text-size-adjust: none }

.block { position: relative; overflow-wrap: anywhere; scroll-margin-top: 48px }
.block.misfit { background: color-mix(in srgb, var(--tone) 22%, transparent) }

/* Lines break as they would with the exported rules alone, whatever the look says. */
p { margin: 0; max-width: none; font: inherit; letter-spacing: normal; text-wrap: wrap }
p[role="heading"] { font-weight: 700 }
[data-role="caption"] p { color: var(--muted-foreground) }

/* The indents come from rules/indents.stet. */
.item {
  position: relative;
  min-height: 1lh;
  padding-inline-start: var(--item-indent);

  /* Chromium cuts each nested list's indent to 64ths of a pixel. */
  margin-inline-start: calc(var(--depth) * round(down, var(--item-indent), 1px / 64));
}

/* A number that's too long for the indent hangs outside it. */
.item span {
  position: absolute;
  inset-inline-end: calc(100% - var(--item-indent) + 0.25em);
  min-width: calc(var(--item-indent) - 0.25em);
  color: var(--muted-foreground);
  white-space: nowrap;
}

.quote {
  padding-inline-start: var(--quote-indent);
  border-inline-start: var(--quote-bar) solid var(--border);
  font-style: italic;
}

/* The exported rules leave a <pre> the browser's own font. */
.code { font-family: monospace; white-space: pre-wrap }

/* A tag hangs beside the sheet, and stays the same size when the sheet is scaled down. */
.tag {
  position: absolute;
  top: 0;
  right: calc(50% + var(--sheet-width) / 2 + 8px / var(--zoom));
  padding: 0 0.4em;
  border-radius: 0.3em;
  font: 500 calc(11px / var(--zoom)) / 1.6 var(--font-sans);
  font-variant-numeric: tabular-nums;
  color: var(--muted-foreground);
  white-space: nowrap;
  user-select: none;
}

.tag.collapse { background: var(--tone); color: var(--background) }

.overrun {
  position: absolute;
  inset: 0 0 0 var(--line-limit);
  border-left: 1px dashed var(--tone);
  background: color-mix(in srgb, var(--tone) 13%, transparent);
  pointer-events: none;
}

.picture svg { display: block; width: 100%; height: calc(100% - 8px); background: var(--desk) }
.picture rect { fill: var(--muted-foreground); opacity: 0.45 }

@container (width < 600px) {
  .tag { display: none }
}
