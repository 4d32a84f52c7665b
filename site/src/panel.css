.panel {
  display: grid;
  gap: 12px;
  align-content: start;
  padding: 16px 18px;
  border: 1px solid rgb(255 255 255 / 0.07);
  border-radius: 18px;
  background: #17222a;
}

header {
  display: flex;
  flex-wrap: wrap;
  gap: 8px;
  justify-content: space-between;
  align-items: center;
}

h2 {
  margin: 0;
  color: #fbf0dc;
  font-size: 1.5rem;
  font-weight: 500;
}

hgroup p {
  margin: 0;
  font-variant-numeric: tabular-nums;
}

.picker {
  display: flex;
  gap: 7px;
}

.picker button {
  width: 26px;
  height: 33px;
  padding: 3px 0 0;
  border-radius: 50% / 60% 60% 42% 42%;
  color: #3b2620;
  font-size: 0.8rem;
  font-weight: 600;
  text-align: center;
  opacity: 0.7;
}

.picker button:hover {
  opacity: 1;
}

.picker button[aria-pressed="true"] {
  box-shadow: 0 0 0 2px #17222a, 0 0 0 4px var(--primary);
  opacity: 1;
}

.anatomy {
  display: grid;
  grid-template-columns: minmax(0, 3fr) minmax(10.5rem, 2fr);
  gap: 10px;
  align-items: center;
}

#cutaway {
  width: 100%;
  aspect-ratio: 1;
  border-radius: 50%;
  background: radial-gradient(#22333e, #101920);
}

.layers {
  font-size: 0.78rem;
}

.layers .heading {
  display: flex;
  justify-content: space-between;
  margin: 0 0 4px;
  color: var(--muted-foreground);
}

.layers ol {
  margin: 0;
  padding: 0;
  list-style: none;
}

.layers li {
  display: grid;
  grid-template-columns: 5.5em 1fr 2.7em;
  gap: 4px;
  align-items: center;
  margin: 0;
  line-height: 1.75;
}

.bar {
  height: 9px;
  border-radius: 5px;
  background: rgb(255 255 255 / 0.07);
}

.bar span {
  display: block;
  min-width: 3px;
  height: 100%;
  border-radius: inherit;
}

.speed {
  font-variant-numeric: tabular-nums;
  text-align: right;
}

.actions {
  display: flex;
  flex-wrap: wrap;
  gap: 8px;
}

.dip {
  min-width: 9.5rem;
}

/* There's room for two lines, so that a longer sentence doesn't move the buttons below it. */
.story {
  min-height: 2lh;
  margin: 0;
  color: #fbf0dc;
  font-family: var(--font-heading);
  font-size: 1.12rem;
  line-height: 1.3;
}

figure {
  margin: 0;
}

figcaption {
  display: flex;
  flex-wrap: wrap;
  gap: 0 10px;
  margin: 0 0 4px;
  color: var(--muted-foreground);
  font-size: 0.72rem;
}

figcaption > :first-child {
  margin-right: auto;
}

.key::before {
  content: "";
  display: inline-block;
  width: 8px;
  height: 8px;
  margin-right: 4px;
  border-radius: 2px;
}

.key-shell::before { background: white }
.key-white::before { background: #3f8fb0 }
.key-yolk::before { background: #f2800d }
.key-touch::before { background: #94493f }

#chart {
  display: block;
  width: 100%;
  aspect-ratio: 460 / 140;
}
