.remains {
  grid-area: 3 / 1 / auto / -1;
  display: grid;
  grid-template-columns: subgrid;
  padding-bottom: 3rem;
  color: var(--bone);
  --gain: #b4dc98;
  --loss: #ffa48c;
}

h2, .untouched { grid-column: 2 / 4; margin: 0.6rem 0; color: var(--faded-bone); font-style: italic; }
h2 { font-size: 1.2rem; font-weight: 400; }

.layer { grid-column: 1 / -1; display: grid; grid-template-columns: subgrid; align-items: center; overflow: hidden; border-bottom: 2px solid #e9d8b438; background: #3a261b; }
.layer:nth-of-type(3n + 2) { background: #32251e; }
.layer:nth-of-type(3n) { background: #43291b; }
.layer > :global(svg) { grid-column: 2; width: 100%; overflow: visible; color: #a8957c; }

.finds { grid-column: 3; padding: 0.6rem 0 0.6rem 0.8rem; }
h3 { margin: 0; color: var(--pigment); font-size: 1.1rem; }
h3 small, .finds p { margin: 0; color: var(--faded-bone); font-size: 0.9rem; font-style: italic; font-weight: 400; }
.forgotten h3 { color: var(--faded-bone); }

ul { margin: 0; padding: 0; list-style: none; }
li { display: flex; flex-wrap: wrap; align-items: center; gap: 0 0.5rem; margin: 0; padding-left: 1.5rem; font-size: 0.95rem; }
li > :global(svg) { width: 1rem; margin-left: -1.5rem; }
li span { flex: 1 1 7rem; }
li small { color: var(--faded-bone); font: 0.76rem var(--font-small); white-space: nowrap; }
li .outlook { flex-basis: 100%; margin-bottom: 0.3rem; white-space: normal; }
li.ended { color: var(--faded-bone); }
.answered b { display: inline-block; padding: 0.05rem 0.5rem; border: 1px solid; border-radius: 1rem; font-weight: 600; }

/* Beside the figure, "Put off" would seem to be said of the payments. */
li:not(.ended) .answered { flex-basis: 100%; margin: 0.15rem 0; }

@media (max-width: 900px) {
  .remains { order: 3; display: block; }
  h2, .untouched { margin: 1rem; }
  .layer { display: block; }
  .layer > :global(svg) { overflow: hidden; }
  .finds { padding: 0.4rem 1rem 0.8rem; }
}
