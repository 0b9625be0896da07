@import "stet/look";

/* The crimson is that of Nepal's flag. */
@palette { color: #b3243b; gray: warm; buttons: ink }

:root {
  --font-size: 15px;
  --font-heading: "Iowan Old Style", Charter, Georgia, "Noto Serif", serif;
  --paper: light-dark(#faf7f1, #171513);
  --answered: light-dark(#7fb0a8, #47807a);
  --bottom-bar: 0rem;
}

body { background: var(--paper); }

main > :where(:not(dialog)) { margin-block: 0 1.1rem; }

h1 { font-size: 2rem; font-weight: 600; letter-spacing: -0.015em; }

/* On a phone, the look puts the stages in a bar along the bottom. */
@media screen and (width < 48rem) {
  :root { --bottom-bar: 3.6rem; }
  h1 { font-size: 1.5rem; }
}

@media print {
  body { background: none; }
  .screen-only { display: none !important; }
}

[data-status="answered"] { --status-color: var(--answered); }
[data-status="skipped"] { --status-color: light-dark(#8c96a3, #78828f); }
[data-status="absent"] { --status-color: light-dark(#c2b8a5, #5f584c); }
[data-status="missing"] { --status-color: light-dark(#d01f3c, #ff6b7f); }
[data-status="declined"] { --status-color: light-dark(#2f6fb5, #7db4f0); }
[data-status="undecided"] { --status-color: light-dark(#cf7c00, #f2ad3d); }
[data-status="off_path"] { --status-color: light-dark(#6d35c9, #b794ff); }
[data-status="unconfirmed"] { --status-color: light-dark(#e8a317, #d9992b); }
