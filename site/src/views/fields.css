label { font-weight: 400 }
input[inputmode], select { height: 1.75rem; min-height: 0; padding-block: 0 }
select { width: 100%; min-width: 0; text-overflow: ellipsis }
input[type="range"] { width: 100%; min-width: 0; height: 1.4rem; min-height: 0; margin: 0 }

.number-field { display: grid; gap: 0.1rem }

.number-field label {
  position: relative;
  display: flex;
  align-items: center;
  justify-content: space-between;
  gap: 0.25rem;
}

input[inputmode] {
  flex: none;
  width: 4.9rem;
  padding-inline: 0.2rem 1.6rem;
  text-align: end;
  font-variant-numeric: tabular-nums;
}

.unit {
  position: absolute;
  right: 0;
  width: 1.35rem;
  font-size: 0.7rem;
  color: var(--muted-foreground);
}

.step-field {
  display: grid;
  grid-template-columns: 3rem 1fr 1rem 5.5rem;
  align-items: center;
  gap: 0.3rem;
  font-variant-numeric: tabular-nums;
}

.step-field :is(b, small) { justify-self: end; white-space: nowrap }
.step-field small { font-size: 0.69rem; color: var(--muted-foreground) }

.face-field { grid-template-columns: 1fr 8.5rem; align-items: center }

@media (pointer: coarse) {
  input[inputmode], input[type="range"], select { height: 2.25rem }
}
