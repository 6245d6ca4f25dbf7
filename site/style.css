@import "stet/look";

@palette { color: #b4502a; gray: warm }

:root {
  --font-heading: "Iowan Old Style", "Palatino Linotype", Palatino, Georgia, serif;
  --night: #141a2b;
}

main {
  display: grid;
  height: 100dvh;
}

/* The scene */

.stage {
  display: grid;
  grid-template-rows: minmax(0, 1fr) auto;
  min-width: 0;
  background: var(--night);
  color: #f4ecdf;
}

.scene { position: relative; overflow: hidden; }
.scene > canvas { position: absolute; inset: 0; width: 100%; height: 100%; }

.controls {
  display: flex;
  flex-wrap: wrap;
  align-items: center;
  justify-content: center;
  gap: 0.6rem 1.5rem;
  padding: 0.5rem 1rem 0.9rem;
}
