aside {
  grid-area: ledger;
  overflow-y: auto;
  border-left: 1px solid var(--border);
}

.summary { display: grid; gap: 0.6rem; padding: 1rem 1.1rem 0.8rem }
h2 { margin: 0; font: 700 1.45rem var(--font-heading) }

/* The advice keeps its height, so that the list doesn't jump about during a drag. */
.advice { min-height: 4.5em }
.advice, .verdict { margin: 0; font-size: 0.92rem; line-height: 1.5 }
.row { --gap: 0.5rem }

.pips { display: flex; gap: 3px }
.pips span { flex: 1; height: 8px; border-radius: 4px; background: var(--border); transition: background 0.3s }
.pips .is-lit { background: var(--sound) }

ul { margin: 0; padding: 0 0.5rem 0.8rem; list-style: none; outline-offset: -2px; container-type: inline-size }

.entry {
  --tone: var(--muted-foreground);
  display: grid;
  grid-template-columns: 1.7rem 1fr auto;
  gap: 0.1rem 0.6rem;
  align-items: center;
  margin: 2px 0 0;
  padding: 0.35rem 0.6rem;
  border-radius: 10px;
  font-size: 0.88rem;
  line-height: 1.25;
}

.is-selected { background: light-dark(#f3e7cd, #33323f) }
.is-fits { --tone: light-dark(var(--sound), #6fd69a) }
.is-drooping { --tone: light-dark(var(--droop), #aab2f5) }
.is-straining { --tone: light-dark(var(--strain), #ffb066) }
.is-blocked { --tone: light-dark(var(--trouble), #ff8f94) }

.letter {
  grid-row: span 2;
  display: grid;
  place-items: center;
  aspect-ratio: 1;
  border-radius: 50%;
  background: oklch(52% 0.16 var(--hue));
  color: white;
  font-weight: 700;
}

.ends { font-weight: 600 }
.state { width: 8.4rem; color: var(--tone); font-weight: 600; text-align: end }
.figures { color: var(--muted-foreground); font-size: 0.76rem; font-variant-numeric: tabular-nums; text-align: end }

.gauge {
  position: relative;
  min-width: 60px;
  height: 5px;
  margin-inline: 5px;
  border-radius: 3px;
  background: linear-gradient(90deg, var(--border) 33.3%, #6cc08b 33.3% 66.7%, var(--border) 66.7%);
}

.needle {
  position: absolute;
  top: 50%;
  width: 11px;
  height: 11px;
  translate: -50% -50%;
  border: 2px solid var(--background);
  border-radius: 50%;
  background: var(--tone);
}

/* In a narrow list, the names and the figures each get a line of their own. */
@container (width < 19rem) {
  .entry { grid-template: "letter ends ends" "letter gauge state" "letter figures figures" / 1.7rem 2fr 3fr }
  .letter { grid-area: letter }
  .ends { grid-area: ends }
  .gauge { grid-area: gauge }
  .state { grid-area: state; width: auto }
  .figures { grid-area: figures; text-align: start }
}

@media (max-width: 760px) and (orientation: portrait) {
  aside { border-top: 1px solid var(--border); border-left: 0 }
  .summary { gap: 0.4rem; padding-block: 0.6rem 0.3rem }
  h2 { font-size: 1.15rem }
  .advice { min-height: 3em }
  .advice, .verdict { font-size: 0.85rem }
}
