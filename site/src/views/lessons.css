.lessons { margin: 0; padding: 0; list-style: none; font-size: 0.9rem; line-height: 1.3; container-type: inline-size; }

li {
  display: grid;
  grid-template-columns: minmax(0, 1fr) auto;
  align-items: center;
  column-gap: 0.6rem;
  margin: 0;
  padding: 0.18rem 0;
  border-top: 1px solid color-mix(in srgb, currentColor 15%, transparent);
}

span { display: flex; align-items: center; gap: 0.4rem; }

b {
  color: var(--gain);
  font: 600 0.72rem/1.4 var(--font-small);
  white-space: nowrap;
}

.warning-of b { color: var(--loss); }

/* It starts under the title, and not under the icon. */
li > :global(.whose-word) { grid-column: 1 / -1; padding-left: 1.3rem; }

/* With no room beside the title, how it went goes under it. */
@container (width < 17rem) {
  b { grid-column: 1 / -1; padding-left: 1.3rem; white-space: normal; }
}
