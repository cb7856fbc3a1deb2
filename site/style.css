@import "stet/look";

@palette { color: #86307f; gray: warm }

/* The page is a picture book, so it's always on paper. */
:root {
  color-scheme: light;
  --paper: #f8efdc;
  --leaflet: #fffaee;
  --rule: #e0d0ae;
  --radius: 12px;
  --font-heading: "Iowan Old Style", "Palatino Linotype", Palatino, Georgia, serif;
}

body { background: var(--paper) }

.game {
  display: grid;
  grid-template: "masthead panel" auto "stage panel" minmax(0, 1fr) "advice panel" auto / minmax(0, 1fr) 23rem;
  gap: 0.75rem 1.25rem;
  height: 100dvh;
  min-height: 38rem;
  max-width: 110rem;
  margin: 0 auto;
  padding: 1rem 1.25rem;
}

.masthead { grid-area: masthead; display: flex; align-items: center; justify-content: space-between; gap: 0.5rem 1rem }
.masthead h1 { font-size: clamp(1.35rem, 2.3vw, 2rem); line-height: 1.1; color: var(--primary-text) }

.stage { grid-area: stage; position: relative; overflow: hidden; border-radius: 18px; background: #bfe0ea }
.stage canvas { position: absolute; inset: 0; width: 100%; height: 100% }

.panel { grid-area: panel; display: flex; flex-direction: column; gap: 0.75rem; min-height: 0 }
