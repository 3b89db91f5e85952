.toolbar {
  position: absolute;
  bottom: 0.75rem;
  left: 0.75rem;
  display: flex;
  gap: 0.25rem;
  align-items: center;
  padding: 0.3rem 0.3rem 0.3rem 0.9rem;
  border-radius: 16px;
  background: var(--background);
  box-shadow: 0 4px 18px #1d244040;
}

strong { min-width: 4.2rem; font: 700 1.1rem var(--font-heading) }
.pin-button { min-width: 6rem }
