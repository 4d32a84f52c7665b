.timer {
  position: relative;
  height: 28px;
  margin-top: 4px;
  font-size: 0.72rem;
}

/* Each stage runs to the end of the strip, and the next one covers the rest of it. */
span {
  position: absolute;
  right: 0;
  padding-top: 3px;
  border-top: 7px solid;
  color: var(--muted-foreground);
}

.reached {
  color: #fbf0dc;
}

.stage-raw { border-color: #3f8fb0 }
.stage-underdone { border-color: #a9cdd6; padding-left: 8px }
.stage-soft { border-color: #f2800d }
.stage-jammy { border-color: #f5ae45 }
.stage-hard { border-color: #f7dc82 }

i {
  position: absolute;
  top: -4px;
  width: 15px;
  height: 15px;
  border: 3px solid #17222a;
  border-radius: 50%;
  background: white;
  translate: -50%;
}

.time-picker {
  position: relative;
  cursor: pointer;
  /* A swipe that's meant to scroll the page mustn't cook an egg. */
  touch-action: pan-y;
  user-select: none;
}

/* It's above the strip, where a finger doesn't hide it. */
.bubble {
  position: absolute;
  bottom: calc(100% + 6px);
  padding: 1px 10px;
  border-radius: 1em;
  background: #fbf0dc;
  color: #3b2620;
  font-size: 0.85rem;
  font-variant-numeric: tabular-nums;
  white-space: nowrap;
  pointer-events: none;
}

/* On a phone held sideways, the strip is so short that "Raw" runs into the next stage. */
@media (width >= 560px) and (height < 500px) {
  .stage-underdone { padding-left: 13px }
}
