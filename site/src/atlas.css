ol {
  display: grid;
  grid-template-columns: repeat(auto-fit, minmax(min(17rem, 100%), 1fr));
  gap: 0.5rem;
  margin: 0.8rem 0;
  padding: 0;
  list-style: none;
}

li {
  display: flex;
  align-items: center;
  margin: 0;
  padding-right: 0.4rem;
  border: 1px solid var(--border);
  border-radius: var(--radius);
}

li:has([aria-current="true"]) { border-color: var(--primary); box-shadow: 0 0 0 1px var(--primary) }

.destination {
  display: flex;
  flex: 1;
  gap: 0.75rem;
  align-items: center;
  justify-content: start;
  padding: 0.6rem 0.75rem;
  text-align: start;
}

.ordinal {
  display: grid;
  flex: none;
  place-items: center;
  width: 2.2rem;
  height: 2.2rem;
  border-radius: 50%;
  background: var(--muted);
  font-weight: 700;
}

strong { display: block; font: 700 1.1rem var(--font-heading) }
small { color: var(--muted-foreground) }
.is-moored .ordinal, .is-unaided .ordinal { background: var(--sound); color: white }
.badge { margin-left: auto }

h3 { margin: 1rem 0 0.6rem; font-size: 1.1rem }
.row { --gap: 0.5rem }
