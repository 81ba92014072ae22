/* The large buttons that a matter and a hearing share. */
.choices { container-type: inline-size; }

.choice {
  display: grid;
  align-content: center;
  align-items: center;
  column-gap: 0.6rem;
  width: 100%;
  min-height: 3.7rem;
  padding: 0.4rem 0.7rem 0.4rem 0.4rem;
  border: 1px solid #d9c39b;
  border-radius: 10px;
  background: #fffaf0;
  text-align: start;
  transition: border-color 0.15s, translate 0.15s;
}
.choice:hover { border-color: var(--loss); translate: 3px; }
.choice .label { font-size: 1.04rem; font-weight: 600; line-height: 1.2; }
.choice .terms, .choice .outlook { flex-basis: 100%; font: 0.76rem/1.4 var(--font-small); color: var(--faded-ink); }

.reminder { display: none; margin: 0; font-size: 1.25rem; font-weight: 600; line-height: 1.1; }

/* On a narrow screen the dead speak between the matter and the choices, so the title is repeated. */
@media (max-width: 900px) {
  .actions.choices { order: 2; padding-top: 1rem; }
  .reminder { display: block; }
}
