form { --code-min-height: 10rem; --code-max-height: 10rem; }
form > :global(*) { min-width: 0; }
form > p { margin: 0; }

.problems { --gap: 0.4rem; max-height: 11rem; overflow-y: auto; overflow-wrap: anywhere; }
