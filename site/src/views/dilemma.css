.choice { grid-template-columns: 4.4rem 1fr; }

.hand {
  grid-row: span 2;
  display: grid;
  justify-items: center;
  gap: 0.15rem;
  font: 0.66rem/1.1 var(--font-small);
  color: var(--faded-ink);
}
.hand :global(svg) { width: 1.4rem; height: 1.4rem; color: var(--loss); }

.notes { display: flex; flex-wrap: wrap; align-items: center; gap: 0.15rem 0.4rem; }
.notes:not(:empty) { margin-top: 0.2rem; }

.whisper { padding: 0 0.5rem; border-radius: 1rem; font: 600 0.74rem/1.6 var(--font-small); }
.whisper.urges { background: var(--pigment); }
.whisper.warns { background: var(--earth); color: var(--pigment); }

blockquote { padding: 0; border: 0; color: inherit; font-size: 1.1rem; font-style: italic; }

/* With little room beside it, the hand goes above its choice. */
@container (width < 17rem) {
  .choice { grid-template-columns: minmax(0, 1fr); padding-left: 0.7rem; }
  .hand { grid-row: auto; display: flex; align-items: center; gap: 0.4rem; }
}
