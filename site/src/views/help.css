.help { width: min(38rem, 100vw - 2rem); max-width: none; }
h2 { margin: 0 0 0.4rem; outline: none; }
h3 { margin: 0.8rem 0 0.1rem; color: var(--loss); font-size: 1.05rem; }
p { margin: 0; color: var(--ink); line-height: 1.35; }
.prices { margin: 0.2rem 0 0; color: var(--ink); line-height: 1.35; }
.prices li { margin: 0; }
button { margin-top: 1rem; }
