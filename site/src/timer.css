.timer {
  position: relative;
  height: 28px;
  margin-top: 4px;
  font-size: 0.72rem;
}

/* Each stage runs to the end of the strip, and the next one covers the rest of it. */
span {
  position: absolute;
  right: 0;
  padding-top: 3px;
  border-top: 7px solid;
  color: var(--muted-foreground);
}

.reached {
  color: var(--cream);
}

.stage-raw { border-color: #3f8fb0 }
.stage-underdone { border-color: #a9cdd6; padding-left: 8px }
.stage-soft { border-color: #f2800d }
.stage-jammy { border-color: #f5ae45 }
.stage-hard { border-color: #f7dc82 }

i {
  position: absolute;
  top: -4px;
  width: 15px;
  height: 15px;
  border: 3px solid var(--slate);
  border-radius: 50%;
  background: white;
  translate: -50%;
}

.time-picker {
  container-type: inline-size;
  position: relative;
  outline: none;
  cursor: pointer;
  /* A swipe that's meant to scroll the page mustn't cook an egg. */
  touch-action: pan-y;
  user-select: none;
}

/* The plate makes the strip look like a button, and takes a press that just misses it. */
.time-picker::before {
  position: absolute;
  inset: -5px -7px -1px;
  border: 1px solid rgb(255 255 255 / 0.16);
  border-radius: 10px;
  background: rgb(255 255 255 / 0.07);
  content: "";
}

.time-picker:hover::before {
  background: rgb(255 255 255 / 0.13);
}

.time-picker:focus-visible::before {
  outline: 2px solid var(--primary);
}

.time-picker i {
  top: -6px;
  width: 19px;
  height: 19px;
  border-color: var(--primary);
  box-shadow: 0 0 0 2px var(--slate);
  cursor: grab;
}

.hint {
  position: absolute;
  right: 0;
  bottom: calc(100% + 5px);
  color: var(--amber);
  font-size: 0.72rem;
  line-height: 1.2;
  pointer-events: none;
}

/* It would run into the egg's summary. The help under the scene says the same. */
@container (width < 310px) {
  .hint { display: none }
}

/* It's above the strip, where a finger doesn't hide it. */
.bubble {
  position: absolute;
  bottom: calc(100% + 6px);
  padding: 1px 10px;
  border-radius: 1em;
  background: var(--cream);
  color: var(--dark-brown);
  font-size: 0.85rem;
  font-variant-numeric: tabular-nums;
  white-space: nowrap;
  pointer-events: none;
}

/* On a phone held sideways, the strip is so short that "Raw" runs into the next stage. */
@variant sideways {
  .stage-underdone { padding-left: 13px }
}
