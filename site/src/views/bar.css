.bar {
  position: sticky;
  top: 0;
  z-index: 5;
  display: flex;
  align-items: center;
  gap: 0.3rem 1.5rem;
  padding: 0.5rem var(--edge);
  background: var(--earth);
  color: var(--bone);
  container-type: inline-size;
}

h1 { flex: 1; margin: 0; color: inherit; font-size: 1.25rem; font-style: italic; font-weight: 500; }

.stores { display: flex; gap: 1.4rem; margin: 0; padding: 0; list-style: none; }
.store {
  display: grid;
  grid-template-columns: auto 1fr auto;
  align-items: center;
  gap: 0.15rem 0.3rem;
  min-width: 6.8rem;
  margin: 0;
  font: 0.8rem/1.2 var(--font-small);
  --fill: #e3b662;
}
.store b { font-size: 0.95rem; }
.store.low { --fill: #ff8d70; color: var(--fill); }
.gauge { grid-column: 1 / -1; height: 4px; border-radius: 2px; background: #ffffff22; }
.gauge span { display: block; height: 100%; border-radius: 2px; background: var(--fill); transition: width 0.6s; }

.tools { display: flex; }
.tools button { color: var(--bone); }
.tools button:hover { background: #ffffff22; }

@media (max-width: 900px) {
  .bar { flex-wrap: wrap; column-gap: 0.3rem; }
  h1 { font-size: 1.05rem; }
  .stores { order: 1; width: 100%; gap: 0.8rem; }
  .store { flex: 1; min-width: auto; }
}

/* With no room for the three in one line, every figure goes under its title. */
@container (width < 19rem) {
  .stores { gap: 0.5rem; }
  .store { grid-template-columns: auto 1fr; }
  .title { grid-area: 1 / 1 / auto / -1; }
}
