.width-bar {
  display: flex;
  flex-wrap: wrap;
  align-items: center;
  gap: 0.5rem;
  padding: 0.75rem 1rem 0.25rem;
}

.width { display: flex; align-items: baseline; gap: 0.4rem; margin-inline-end: auto }

.width input {
  width: calc(4ch + 1.25rem);
  padding-inline: 0.5rem;
  font-size: 1.2rem;
  font-weight: 600;
  font-variant-numeric: tabular-nums;
  text-align: end;
}
