.topics { display: flex; flex-wrap: wrap; gap: 0 2rem; font-size: 0.92rem }
section { flex: 1 1 14rem }
section:first-child { flex-grow: 6 }
h3 { margin: 0.9rem 0 0.3rem; font: 700 1.1rem var(--font-heading) }
ul { margin: 0; padding-left: 1.1rem }
section p { margin: 0 0 0.6rem }

.coach, .let-go {
  width: fit-content;
  margin: 0 auto;
  padding: 0.45rem 1.1rem;
  border-radius: 1.2rem;
  background: #232a48d9;
  color: #fffaf0;
  text-align: center;
  text-wrap: balance;
  pointer-events: none;
}

.coach { position: absolute; inset: 0.75rem 0.75rem auto }

/* It's just above the buttons, where neither the coach nor a toast covers it. */
.word { grid-area: word }

@container (width < 730px) {
  .coach { inset: 0.3rem 0.3rem auto }
  .coach, .let-go { padding: 0.2rem 0.6rem; font-size: 0.75rem; line-height: 1.25 }
}
