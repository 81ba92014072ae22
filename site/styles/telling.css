/* What the stages share. Every stage puts a .telling in the tablet, and most an .actions. */
.telling { display: grid; gap: 0.5rem; line-height: 1.4; animation: appear 0.4s; }
.telling > * { margin: 0; }
.telling h2 { font-size: 1.7rem; line-height: 1.1; outline: none; }
.telling h2.well { color: var(--gain); }
.telling h2.badly { color: var(--loss); }
.telling .why { color: var(--faded-ink); }
.telling .why strong { color: var(--ink); }
.tablet .fatal { color: var(--loss); }

.entries { padding: 0; list-style: none; font-size: 0.92rem; }
.entries li {
  display: flex;
  justify-content: space-between;
  align-items: baseline;
  gap: 1rem;
  margin: 0;
  padding: 0.12rem 0;
  border-top: 1px solid #e6d6b6;
}

.actions { display: grid; gap: 0.45rem; animation: appear 0.4s; }
.actions .primary { min-height: 2.6rem; font-size: 1.05rem; }

@keyframes appear { from { opacity: 0; } }

@media (max-width: 900px) {
  .telling, .actions { padding: 1rem; background: var(--plaster); color: var(--ink); }
  .actions { padding-top: 0; }
}
