.toolbar {
  position: absolute;
  bottom: 0.75rem;
  left: 0.75rem;
  display: flex;
  gap: 0.25rem;
  align-items: center;
  padding: 0.3rem 0.3rem 0.3rem 0.9rem;
  border-radius: 16px;
  background: var(--background);
  box-shadow: 0 4px 18px #1d244040;
}

strong { min-width: 4.2rem; font: 700 1.1rem var(--font-heading) }
.pin-button { min-width: 6rem }

/* This leaves room for the zoom buttons beside it. */
@media (max-width: 440px) {
  .toolbar { bottom: 0.4rem; left: 0.4rem; gap: 0; padding: 0.2rem 0.2rem 0.2rem 0.6rem }
  strong { display: none }
}
