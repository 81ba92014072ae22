.floor {
  grid-area: 2 / 1 / auto / -1;
  z-index: 0;
  display: grid;
  grid-template-columns: repeat(3, minmax(0, 1fr));
  gap: 1rem;
  min-height: 17.5rem;
  padding: 1.1rem var(--edge) 1.4rem;
  border-top: 6px solid #e9d8b4;
  background: linear-gradient(#57382a, #3c261c 3rem, var(--earth));
  color: var(--bone);
  --gain: #b4dc98;
  --loss: #ffa48c;
  --faded-ink: var(--faded-bone);
}

.grave {
  position: relative;
  display: flex;
  flex-direction: column;
  gap: 0.45rem;
  padding: 0.7rem 0.9rem;
  border: 1px solid color-mix(in srgb, var(--pigment) 35%, transparent);
  border-radius: 14px 14px 34px 34px;
  background: #1d120dcc;
  transition: box-shadow 0.8s;
  animation: lower 0.9s ease-out;
}
.grave > * { margin: 0; }
.grave.speaking { box-shadow: 0 -4px 30px -8px var(--pigment); }

header { display: grid; grid-template-columns: 3.9rem 1fr; align-items: center; gap: 0.25rem 0.6rem; }
header > :global(.signs) { grid-column: 1 / -1; color: var(--faded-bone); }
header > :global(.signs li.changed) { background: none; color: #ffd98a; text-decoration: line-through 1px; font-weight: 400; }
.pit { fill: color-mix(in srgb, var(--pigment) 24%, #1d120d); }
h3 { margin: 0; color: var(--pigment); font-size: 1.35rem; }
h3 small { color: var(--faded-bone); font-size: 0.9rem; font-style: italic; font-weight: 400; }

blockquote {
  padding: 0;
  border: 0;
  color: inherit;
  font-size: 0.98rem;
  font-style: italic;
  line-height: 1.3;
}

/* It keeps close to the quotation, since it's about the past and not about the advice below. */
.grave > :global(.whose-word) { margin-top: -0.3rem; }

.verdict { display: flex; align-items: center; gap: 0.4rem; margin-top: auto; color: var(--pigment); font-weight: 700; }
.verdict small { display: block; color: inherit; font-size: 0.9rem; font-weight: 400; line-height: 1.2; }
.aside { padding-bottom: 0.2rem; color: var(--faded-bone); font: 0.74rem/1.2 var(--font-small); }

.to-witness p { margin: 0; color: var(--pigment); font: 600 0.74rem/1.6 var(--font-small); }
.to-witness ul { margin: 0; padding: 0; list-style: none; }
.to-witness li { display: flex; align-items: center; gap: 0.4rem; margin: 0.15rem 0; font-size: 0.9rem; line-height: 1.2; }
.to-witness small { display: block; color: var(--faded-bone); font: 0.74rem/1.2 var(--font-small); }

.forget { margin: auto 0.6rem 0.2rem; border: 1px solid var(--pigment); background: none; color: var(--pigment); }
.forget:hover { background: var(--pigment); color: var(--earth); }

.vacant {
  display: grid;
  place-content: center;
  justify-items: center;
  gap: 0.4rem;
  margin: 0;
  padding: 1rem 2.5rem;
  border: 1px dashed #c3aa8b55;
  border-radius: 14px 14px 34px 34px;
  color: var(--faded-bone);
  font-style: italic;
  text-align: center;
}

.vacant svg { width: 8rem; opacity: 0.16; }

@keyframes lower { from { opacity: 0; translate: 0 -2rem; } }

@media (max-width: 900px) {
  .floor { order: 1; grid-template-columns: minmax(0, 1fr); gap: 0.6rem; min-height: 0; }
  .vacant { padding: 0.5rem 1rem; }
  .vacant svg, .vacant:not(:first-child) { display: none; }
}
