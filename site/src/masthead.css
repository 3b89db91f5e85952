header {
  grid-area: masthead;
  display: flex;
  gap: 0.25rem;
  align-items: center;
  padding: 0.5rem 0.75rem;
  border-bottom: 1px solid var(--border);
}

h1 { margin: 0 1rem 0 0.4rem; font-size: 1.3rem; white-space: nowrap }
.tools { display: flex; gap: 0.15rem; margin-left: auto }
