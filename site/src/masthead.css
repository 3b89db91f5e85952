header {
  grid-area: masthead;
  display: flex;
  gap: 0.25rem;
  align-items: center;
  padding: 0.5rem 0.75rem;
  border-bottom: 1px solid var(--border);
}

h1 { margin: 0 1rem 0 0.4rem; font-size: 1.3rem; white-space: nowrap }
.tools { display: flex; gap: 0.15rem; margin-left: auto }

#village { flex: 0 1 auto; min-width: 0 }
#village span { overflow: hidden; text-overflow: ellipsis; white-space: nowrap }

/* On a small screen, the page's name is left to the tab and to screen readers. */
@media (max-width: 860px) {
  h1 { position: absolute; clip-path: inset(50%) }
  img { margin-right: 0.3rem }
}

@media (max-width: 520px) {
  header { padding-inline: 0.4rem }
  img, .hint span { display: none }
  .hint { gap: 0 }
  .tools { gap: 0 }
}

/* Six tools that are a finger wide leave room for the village's name or its icon, but not both. */
@media (max-width: 420px) {
  #village { padding-inline: 0.25rem; font-size: 0.8rem }
  #village .map { display: none }
}
