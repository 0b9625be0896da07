.settings { display: flex; flex-wrap: wrap; align-items: start; gap: 1rem 2rem; }
.settings > label { flex: 0 1 12rem; }

fieldset { flex: 1 1 20rem; min-width: 0; margin: 0; overflow-wrap: anywhere; }
.row { --gap: 0.35rem 1.25rem; }
