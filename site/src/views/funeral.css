.partings li { display: grid; gap: 0; padding: 0.25rem 0; }
.partings small { font-size: 0.85rem; font-style: italic; }
