/* The button goes under the field, sooner than squeeze it. */
.naming { display: flex; flex-flow: row wrap; align-items: end; }
.naming label { flex: 100 1 7rem; min-width: 0; }
.naming button { flex: 1 1 auto; align-self: end; }
.naming input { height: 2.6rem; font-size: 1.1rem; }
.naming p { flex-basis: 100%; margin: 0; color: var(--loss); font-size: 0.9rem; }
