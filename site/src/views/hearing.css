.at-issue { display: flex; flex-wrap: wrap; align-items: center; gap: 0 0.5rem; padding: 0.3rem 0; border-block: 1px solid #e6d6b6; }
.at-issue strong { flex: 1 1 8rem; }
.at-issue small { color: var(--faded-ink); font: 0.76rem var(--font-small); white-space: nowrap; }
.witness { font-style: italic; }

.answer { grid-template-columns: minmax(0, 1fr) auto; padding-left: 0.8rem; }
.answer :global(.amount) { font-size: 0.95rem; }
.answer .terms { grid-column: 1 / -1; margin-top: 0.2rem; }
