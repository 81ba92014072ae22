.tally { display: grid; grid-template-columns: repeat(auto-fit, minmax(5rem, 1fr)); gap: 0.8rem; padding: 0.6rem 0; border-block: 1px solid #e6d6b6; }
.tally div { display: flex; flex-direction: column-reverse; justify-content: flex-end; }
.tally dt { margin: 0; color: var(--faded-ink); font: 0.74rem/1.3 var(--font-small); }
.tally dd { margin: 0; color: var(--ink); font-size: 1.5rem; font-weight: 600; }

.dig { color: var(--faded-ink); font-style: italic; }
