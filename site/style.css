@import "stet/look";

@palette { color: #a8325e; gray: warm }

:root {
  --paper: #f8f3e6;
  --ink: #26332b;
  --rule: #ddd4bd;
  --font-heading: "Iowan Old Style", "Palatino Linotype", Palatino, Georgia, serif;
}

.game {
  display: grid;
  grid-template-columns: minmax(0, 1fr) 340px;
  height: 100dvh;
  background: var(--paper);
  color: var(--ink);
}

.stage { position: relative; overflow: hidden; }
.stage canvas { position: absolute; width: 100%; height: 100%; touch-action: none; }
