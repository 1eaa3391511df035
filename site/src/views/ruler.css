.ruler {
  position: relative;
  margin: 0.25rem 4.5rem 0.75rem 5.5rem;
  font-size: 0.69rem;
  font-variant-numeric: tabular-nums;
  line-height: 1;
  color: var(--muted-foreground);
}

.curves, .ticks, .lane { position: relative }
.name, .label { position: absolute; translate: 0 -50%; white-space: nowrap }
.name { top: 50%; right: calc(100% + 0.75rem) }
.label { left: calc(100% + 0.5rem); max-width: 3.9rem; overflow-x: clip; text-overflow: ellipsis }

svg { display: block; width: 100%; height: clamp(7rem, 15vh, 10rem) }
polygon { fill: var(--tone); opacity: 0.4 }

polyline {
  fill: none;
  stroke: var(--foreground);
  stroke-width: 1.25;
  vector-effect: non-scaling-stroke;
}

polyline[data-role="body"] { stroke: var(--primary-text); stroke-width: 2 }
polyline[data-role="caption"] { stroke: var(--muted-foreground); stroke-dasharray: 3 3 }

.dot {
  position: absolute;
  width: 6px;
  height: 6px;
  translate: -50% -50%;
  border-radius: 50%;
  background: var(--primary-text);
}

.ticks { height: 1.6rem; margin-block: 0.25rem 0.4rem; border-top: 1px solid var(--foreground) }

.ticks span {
  position: absolute;
  padding-top: 0.6rem;
  translate: -50%;
  background: linear-gradient(var(--foreground) 0 0) top / 1px 0.4rem no-repeat;
}

.lane { height: 0.55rem; margin-top: 0.35rem; border-radius: 2px; background: var(--muted) }

.mark {
  position: absolute;
  inset-block: 0;
  min-width: 2px;
  border-radius: 2px;
  background: var(--tone);
}

/* The thumb has no width, so that the slider's ends are the ruler's. */
input {
  position: absolute;
  inset: 0;
  width: 100%;
  height: 100%;
  margin: 0;
  appearance: none;
  opacity: 0;
  cursor: ew-resize;
  touch-action: pan-y;
}

input::-webkit-slider-thumb { appearance: none; width: 1px; height: 14rem; border: 0 }
input::-moz-range-thumb { width: 1px; border: 0 }

.needle {
  position: absolute;
  inset-block: 0 -4px;
  width: 2px;
  translate: -50%;
  background: var(--primary-text);
  pointer-events: none;
}

.needle.outside { background: var(--muted-foreground) }

.needle span {
  position: absolute;
  bottom: 5.05rem;
  left: 50%;
  translate: -50%;
  padding: 0.25rem 0.5rem;
  border-radius: 99px;
  background: inherit;
  color: var(--background);
  font-weight: 600;
}

input:focus-visible + .needle span { outline: 2px solid var(--ring); outline-offset: 2px }
