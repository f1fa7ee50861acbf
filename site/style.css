@import "stet/look";

@palette { color: #f0b24a }

:root {
  --font-heading: "Iowan Old Style", "Palatino Linotype", Palatino, Georgia, serif;
  --night: #12151b;
}

body { background: var(--night) }

.studio {
  display: grid;
  grid-template: "header header" auto "stage side" minmax(0, 1fr) / minmax(0, 1fr) 23rem;
  height: 100dvh;
}

.studio > header { grid-area: header }

.stage { grid-area: stage; position: relative }

#stage {
  position: absolute;
  inset: 0;
  width: 100%;
  height: 100%;
  cursor: grab;
  touch-action: none;
}

#stage:active { cursor: grabbing }
