@import "stet/look";

/* Tailwind is here only to give these screens names, which any sheet can use as `@variant phone`.
   The build turns them into plain media queries. None of its theme or its classes is used. */
@import "tailwindcss/theme.css";
@theme { --*: initial }

@custom-variant sideways (@media (width >= 560px) and (height < 500px));

@custom-variant phone {
  @media (width < 480px) { @slot; }
  @variant sideways { @slot; }
}

@palette { color: #f5a623; gray: cool }

:root {
  --radius: 12px;
  --font-heading: "Iowan Old Style", "Palatino Linotype", Palatino, Georgia, serif;
  --cream: #fbf0dc;
  --amber: #ffc861;
  --dark-brown: #3b2620;
  --slate: #17222a;
  --right-green: #86e0a8;
  --wrong-red: #ff9d8c;
}

html {
  background: radial-gradient(90rem 50rem at 25% 0, #1c2c35, #0f151b) no-repeat #0f151b;
}

body {
  background: none;
}

.page {
  display: grid;
  gap: 12px;
  /* The scene is as large as the window's height allows. */
  max-width: clamp(70rem, 162vh, 104rem);
  margin: 0 auto;
  padding: 14px 20px;
  background: none;
}

.page > header {
  display: flex;
  flex-wrap: wrap;
  gap: 4px 16px;
  justify-content: space-between;
  align-items: center;
}

.play {
  display: grid;
  grid-template-columns: minmax(0, 10fr) minmax(26rem, 7fr);
  grid-template-rows: auto 1fr;
  gap: 12px 18px;
  align-items: start;
  margin: 0;
  padding: 0;
}

.beside {
  display: grid;
  grid-row: span 2;
  grid-template-columns: minmax(0, 1fr);
  gap: 8px;
}

h1 {
  margin: 0;
  color: var(--cream);
  font-size: 1.7rem;
  font-weight: 500;
}

.bench {
  container-type: inline-size;
  position: relative;
  /* An egg that's carried off it passes over the dishes. */
  z-index: 1;
  display: grid;
  gap: 12px;
  align-content: start;
}

.stage {
  container-type: inline-size;
  position: relative;
  aspect-ratio: 760 / 600;
  overflow: hidden;
  border-radius: 18px;
  background: #27343a;
}

.stage canvas {
  position: absolute;
  inset: 0;
  width: 100%;
  height: 100%;
}

#scene {
  touch-action: none;
  user-select: none;
}

#scene.over-egg {
  cursor: grab;
}

#scene:active {
  cursor: grabbing;
}

/* The bench starts where the scene does, and is as wide. */
.aloft {
  position: absolute;
  max-width: none;
  pointer-events: none;
}

/* An egg that's carried to the edge of the page mustn't make it scroll. */
.page:has(.aloft) {
  overflow: clip;
}

/* In their usual corner, the toasts would cover the panel's buttons. */
.toasts {
  --toasts-inset: auto auto 1rem 1rem;
}

@media (width < 900px) {
  .page {
    max-width: 44rem;
    padding: 10px 8px 20px;
  }

  .play {
    grid-template-columns: minmax(0, 1fr);
  }

  h1 {
    font-size: 1.45rem;
  }
}

/* On a phone held sideways, the scene is as tall as the window allows, with the panel beside it. */
@variant sideways {
  .page {
    gap: 4px;
    max-width: none;
    padding: 0 8px 20px;
  }

  .play {
    grid-template-columns: min((100svh - 46px) * 760 / 600, 100% - 16rem) minmax(0, 1fr);
    column-gap: 8px;
  }

  .beside {
    gap: 4px;
  }

  h1 {
    font-size: 1.2rem;
  }
}

/* With touch, Stet's look has larger text and buttons. Where a phone's first screen has no room for
   those, they have the size that they have with a mouse: in the tabs, and in any view that asks. */
@media (pointer: coarse) {
  @variant phone {
    .page [role="tab"] {
      min-height: 2.375rem;
      font-size: 0.875rem;
    }

    .compact-text {
      font-size: 0.875rem;
    }

    .compact-buttons button {
      min-height: 2rem;
      font-size: inherit;
    }
  }
}
