/* The panel that tells the story. Every stage puts a .telling in it, and most an .actions. */
.tablet {
  grid-area: 1 / 3;
  z-index: 1;
  align-self: center;
  display: flex;
  flex-direction: column;
  gap: 0.8rem;
  margin: 0.8rem 0 1.2rem 0.8rem;
  padding: 1.2rem 1.4rem;
  border-radius: 14px 18px 12px 16px;
  background: var(--plaster);
  color: var(--ink);
  box-shadow: 0 2px 0 #cdb48a, 0 14px 34px #2c1c1440;
}

.telling { display: grid; gap: 0.5rem; line-height: 1.4; animation: appear 0.4s; }
.telling > * { margin: 0; }
.telling h2 { font-size: 1.7rem; line-height: 1.1; outline: none; }
.telling h2.well { color: var(--gain); }
.telling h2.badly { color: var(--loss); }
.telling blockquote { padding: 0; border: 0; color: inherit; font-size: 1.1rem; font-style: italic; }
.telling .why { color: var(--faded-ink); }
.telling .why strong { color: var(--ink); }

.entries { padding: 0; list-style: none; font-size: 0.92rem; }
.entries li {
  display: flex;
  justify-content: space-between;
  align-items: baseline;
  gap: 1rem;
  margin: 0;
  padding: 0.12rem 0;
  border-top: 1px solid #e6d6b6;
}

.partings li { display: grid; gap: 0; padding: 0.25rem 0; }
.partings small { font-size: 0.85rem; font-style: italic; }

.tally { display: grid; grid-template-columns: repeat(auto-fit, minmax(5rem, 1fr)); gap: 0.8rem; padding: 0.6rem 0; border-block: 1px solid #e6d6b6; }
.tally div { display: flex; flex-direction: column-reverse; justify-content: flex-end; }
.tally dt { margin: 0; color: var(--faded-ink); font: 0.74rem/1.3 var(--font-small); }
.tally dd { margin: 0; color: var(--ink); font-size: 1.5rem; font-weight: 600; }
.dig { color: var(--faded-ink); font-style: italic; }

.actions { display: grid; gap: 0.45rem; animation: appear 0.4s; }
.actions .primary { min-height: 2.6rem; font-size: 1.05rem; }

/* The button goes under the field, sooner than squeeze it. */
.naming { display: flex; flex-flow: row wrap; align-items: end; }
.naming label { flex: 100 1 7rem; min-width: 0; }
.naming button { flex: 1 1 auto; align-self: end; }
.naming input { height: 2.6rem; font-size: 1.1rem; }
.naming p { flex-basis: 100%; margin: 0; color: var(--loss); font-size: 0.9rem; }

.choice {
  display: grid;
  grid-template-columns: 4.4rem 1fr;
  align-content: center;
  align-items: center;
  column-gap: 0.6rem;
  width: 100%;
  min-height: 3.7rem;
  padding: 0.4rem 0.7rem 0.4rem 0.4rem;
  border: 1px solid #d9c39b;
  border-radius: 10px;
  background: #fffaf0;
  text-align: start;
  transition: border-color 0.15s, translate 0.15s;
}
.choice:hover { border-color: var(--loss); translate: 3px; }
.choice .label { font-size: 1.04rem; font-weight: 600; line-height: 1.2; }
.choice .hand {
  grid-row: span 2;
  display: grid;
  justify-items: center;
  gap: 0.15rem;
  font: 0.66rem/1.1 var(--font-small);
  color: var(--faded-ink);
}
.choice .hand svg { width: 1.4rem; height: 1.4rem; color: var(--loss); }
.choice .notes { display: flex; flex-wrap: wrap; align-items: center; gap: 0.15rem 0.4rem; }
.choice .notes:not(:empty) { margin-top: 0.2rem; }
.choice .terms, .choice .outlook { flex-basis: 100%; font: 0.76rem/1.4 var(--font-small); color: var(--faded-ink); }

/* With little room beside it, the hand goes above its choice. */
.choices { container-type: inline-size; }
@container (width < 17rem) {
  .choice:not(.answer) { grid-template-columns: minmax(0, 1fr); padding-left: 0.7rem; }
  .choice .hand { grid-row: auto; display: flex; align-items: center; gap: 0.4rem; }
}

.answer { grid-template-columns: minmax(0, 1fr) auto; padding-left: 0.8rem; }
.answer .amount { font-size: 0.95rem; }
.answer .terms { grid-column: 1 / -1; margin-top: 0.2rem; }
.tablet .fatal { color: var(--loss); }

.at-issue { display: flex; flex-wrap: wrap; align-items: center; gap: 0 0.5rem; padding: 0.3rem 0; border-block: 1px solid #e6d6b6; }
.at-issue strong { flex: 1 1 8rem; }
.at-issue small { color: var(--faded-ink); font: 0.76rem var(--font-small); white-space: nowrap; }
.witness { font-style: italic; }

.whisper { padding: 0 0.5rem; border-radius: 1rem; font: 600 0.74rem/1.6 var(--font-small); }
.whisper.urges { background: var(--pigment); }
.whisper.warns { background: var(--earth); color: var(--pigment); }

.reminder { display: none; margin: 0; font-size: 1.25rem; font-weight: 600; line-height: 1.1; }

@keyframes appear { from { opacity: 0; } }

/* On a narrow screen the dead speak between the matter and the choices. */
@media (max-width: 900px) {
  .tablet { display: contents; }
  .telling, .actions { padding: 1rem; background: var(--plaster); color: var(--ink); }
  .actions { padding-top: 0; }
  .actions.choices { order: 2; padding-top: 1rem; }
  .reminder { display: block; }
}
