header {
  display: flex;
  align-items: center;
  gap: 0.15rem;
  padding: 0.5rem 0.5rem 0.5rem 1rem;
  border-bottom: 1px solid var(--border);
}

h1 { margin: 0 0 0 0.45rem; font-size: 1rem; white-space: nowrap }
p { margin: 0 1rem; color: var(--muted-foreground) }

@media (width < 1000px) {
  p { display: none }
}

@media (width < 440px) {
  img { display: none }
  h1 { margin: 0; line-height: 1.1; white-space: normal }
}
