.scene {
  grid-area: 1 / 1 / auto / -1;
  display: grid;
  grid-template-columns: subgrid;
  grid-template-rows: minmax(0, 1fr);
  overflow: hidden;
  background: linear-gradient(transparent, #fff4d9cc 45%) #86aab4;
  transition: background-color 2s;
  --hills: #7f9a9b;
  --plain: #9db06c;
  --fields: #7c9a4e;
  --leaves: #55773f;
  --river: 15px;
}

.scene.dry {
  background-color: #eeb062;
  --hills: #c0946f;
  --plain: #dcbd7a;
  --fields: #cba55e;
  --leaves: #9a8a45;
  --river: 2px;
}

.scene.night { background: linear-gradient(transparent, #8a5a5acc 55%) #1d1c3a; }
.scene.dawn { background: linear-gradient(transparent, #ffd9a0 42%) #d9899a; }
.outdoors { transition: filter 2s; }
.night .outdoors { filter: brightness(0.5) saturate(0.6); }

svg { grid-area: 1 / 2; align-self: end; width: 100%; overflow: visible; }

.almanac { grid-area: 1 / 2; z-index: 1; align-self: start; display: flex; flex-wrap: wrap; align-items: center; gap: 0.2rem 0.6rem; padding-top: 0.8rem; }
.almanac .kicker { margin: 0; color: var(--ink); }
.night .almanac .kicker { color: var(--bone); }
.almanac :global(li:not(.changed)) { background: #faf1dee0; color: var(--ink); }

@media (max-width: 900px) {
  .scene { grid-template-columns: 0 minmax(0, 36rem) 0; justify-content: center; }
  .almanac { padding: 0.5rem 0.6rem; }
  svg { margin-top: 1.6rem; }
}
