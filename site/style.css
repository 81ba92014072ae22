@import "stet/look";
@import "./styles/telling.css";
@import "./styles/choices.css";

@palette { color: #a23c24; gray: warm }

:root {
  --font-sans: "Iowan Old Style", "Palatino Linotype", Palatino, Georgia, "Liberation Serif", serif;
  --font-heading: var(--font-sans);
  --font-small: system-ui, "Liberation Sans", sans-serif;
  --font-size: 1.0625rem;
  --radius: 8px;

  --plaster: #faf1de;
  --ink: #2c1c14;
  --faded-ink: #6d5543;
  --earth: #2b1b14;
  --bone: #f1e3c6;
  --faded-bone: #c3aa8b;
  --gain: #33642b;
  --loss: #a23c24;

  /* The space on either side of the page's content. */
  --edge: max(1rem, 50vw - 38rem);

  scroll-padding-top: 8rem;
}

dialog { background: var(--plaster); color: var(--ink); }
dialog button.danger { background: var(--loss); }
html, body, .light { background: var(--earth); }

/* A name may be wider than any of the places that it's written in. */
main, dialog { overflow-wrap: anywhere; }
main button { white-space: normal; }

/* Each life has a pigment, which it wears while it lives and speaks in afterward. */
.life-1 { --pigment: #f0b344; }
.life-2 { --pigment: #6fcbbd; }
.life-3 { --pigment: #f4927c; }
.life-4 { --pigment: #a9b6f5; }
.life-5 { --pigment: #b7d36b; }
.life-6 { --pigment: #e9a3d2; }
.life-7 { --pigment: #7cc4f0; }
.life-8 { --pigment: #f3e07a; }

.mound {
  display: grid;
  grid-template-columns: var(--edge) minmax(0, 1.3fr) minmax(27rem, 1fr) var(--edge);
  grid-template-rows: minmax(clamp(28rem, 100dvh - 21.5rem, 34rem), auto);
}

.kicker {
  font: 600 0.7rem/1.4 var(--font-small);
  letter-spacing: 0.09em;
  text-transform: uppercase;
  color: var(--faded-ink);
}

.whose-word { margin: 0; color: var(--faded-ink); font: 0.72rem/1.25 var(--font-small); }

.amount { font: 600 0.78rem/1.5 var(--font-small); color: var(--gain); white-space: nowrap; }
.amount.loss { color: var(--loss); }

.signs { display: flex; flex-wrap: wrap; gap: 0.3rem; margin: 0; padding: 0; list-style: none; }
.signs li {
  display: flex;
  align-items: center;
  gap: 0.3rem;
  margin: 0;
  padding: 0.1rem 0.5rem;
  border: 1px solid color-mix(in srgb, currentColor 30%, transparent);
  border-radius: 1rem;
  font: 0.74rem/1.5 var(--font-small);
  white-space: nowrap;
}
.signs li.changed { background: #ffd98a; border-color: #d9a53c; color: var(--ink); font-weight: 600; }

/* The matter and all three voices should fit in the window together. */
@media (min-width: 901px) and (max-height: 780px), (901px <= width <= 1150px) {
  html { font-size: 87.5%; }
}

@media (min-width: 1600px) and (min-height: 940px) {
  html { font-size: 115%; }
}

@media (max-width: 900px) {
  .mound { display: flex; flex-direction: column; }
}

@media (prefers-reduced-motion: reduce) {
  *, ::before, ::after { animation: none !important; transition: none !important; }
}
