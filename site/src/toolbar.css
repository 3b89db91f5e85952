.toolbar {
  grid-area: toolbar;
  justify-self: start;
  display: flex;
  gap: 0.25rem;
  align-items: center;
  padding: 0.3rem 0.3rem 0.3rem 0.9rem;
  border-radius: 16px;
  background: var(--background);
  box-shadow: 0 4px 18px #1d244040;
  pointer-events: auto;
}

/* These have room for their longest words, so that no button moves from under a finger. */
strong { width: 10.5rem; font: 700 1.1rem/1.1 var(--font-heading) }
.pin-button { min-width: 6rem }

.ways { display: flex; border-radius: var(--radius); background: var(--secondary) }
.ways button { width: 4.2rem; padding-inline: 0 }
.ways [aria-pressed="true"] { background: var(--primary); color: var(--primary-foreground); font-weight: 700 }

/* In a narrower sky the name goes above the buttons. state/camera.stet knows these widths too. */
@container (width < 730px) {
  .toolbar { flex-wrap: wrap; gap: 0; width: 19.2rem; max-width: 100%; padding: 0.2rem }
  strong { width: 100%; padding: 0.1rem 0.4rem; font-size: 0.95rem }
  .ways { flex: 1 1 9.6rem; min-width: 0; margin-right: 0.2rem }
  .ways button { flex: 1 1 0; min-width: 0; font-size: 0.85rem }
  .pin-button { width: 3.4rem; min-width: 0; padding-inline: 0; font-size: 0.85rem }
  .pin-button :global(svg) { display: none }
}

/* On a phone that's held upright, the spin buttons go up beside the name. */
@container (width < 428px) {
  .toolbar { width: 14.6rem }
  strong { width: calc(100% - 5.5rem); margin-right: auto; padding-right: 0; font-size: 0.9rem }
}
