/* An anchor is a point at its egg's center. A cqw is a hundredth of the scene's width. */
.anchor {
  position: absolute;
  font-size: max(11px, 1.85cqw);
  line-height: 1.5;
  white-space: nowrap;
  pointer-events: none;
}

.anchor > * {
  position: absolute;
  width: max-content;
  max-width: none;
  padding: 0.1em 0.8em;
  border-radius: 1em;
  font-size: inherit;
  translate: -50%;
}

.clock {
  top: 3.7cqw;
  padding: 0 0.5em;
  background: rgb(10 45 55 / 0.85);
  color: white;
  font-variant-numeric: tabular-nums;
}

.name-tag {
  top: 14.2cqw;
  min-height: 0;
  background: rgb(255 246 228 / 0.75);
  color: var(--dark-brown);
  pointer-events: auto;
}

.name-tag[aria-pressed="true"] {
  background: var(--dark-brown);
  color: var(--cream);
}

.creep {
  margin-left: 0.3em;
  color: #a5231b;
  font-variant-numeric: tabular-nums;
}

[aria-pressed="true"] .creep {
  color: #ffb3a3;
}

/* A small scene has no room for a long tag, so the creep goes above the egg. */
@container (width < 560px) {
  .name-tag {
    top: 13.4cqw;
  }

  .name-tag .creep {
    position: absolute;
    bottom: calc(100% + 26.6cqw);
    left: 50%;
    width: max-content;
    margin: 0;
    padding: 0 0.6em;
    border-radius: 1em;
    background: #fff6e4;
    color: #a5231b;
    translate: -50%;
    pointer-events: none;
  }
}
