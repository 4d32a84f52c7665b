.panel {
  display: grid;
  gap: 12px;
  align-content: start;
  padding: 16px 18px;
  border: 1px solid rgb(255 255 255 / 0.07);
  border-radius: 18px;
  background: var(--slate);
}

header {
  display: grid;
  grid-template-columns: minmax(0, 1fr) auto;
  gap: 3px 8px;
  align-items: center;
}

h2 {
  margin: 0;
  color: var(--cream);
  font-size: 1.5rem;
  font-weight: 500;
}

hgroup {
  display: contents;
}

/* The summary gets a row of its own, one line high, so that nothing moves as it grows. */
hgroup p {
  grid-area: 2 / span 2;
  margin: 0;
  overflow: hidden;
  font-variant-numeric: tabular-nums;
  text-overflow: ellipsis;
  white-space: nowrap;
}

.picker {
  display: flex;
  gap: 7px;
}

.picker button {
  width: 26px;
  height: 33px;
  padding: 3px 0 0;
  border-radius: 50% / 60% 60% 42% 42%;
  color: var(--dark-brown);
  font-size: 0.8rem;
  font-weight: 600;
  text-align: center;
  opacity: 0.7;
}

.picker button:hover {
  opacity: 1;
}

.picker button[aria-pressed="true"] {
  box-shadow: 0 0 0 2px var(--slate), 0 0 0 4px var(--primary);
  opacity: 1;
}

/* There's room for two lines, so that a longer sentence doesn't move the buttons below it. */
.story {
  min-height: 2lh;
  margin: 0;
  color: var(--cream);
  font-family: var(--font-heading);
  font-size: 1.12rem;
  line-height: 1.3;
}

.clues {
  padding: 14px 16px;
  border-radius: 12px;
  background: rgb(255 255 255 / 0.04);
}

.clues h3 {
  margin: 0 0 12px;
  color: var(--cream);
  font-size: 1.15rem;
  font-weight: 500;
}

.clues dl {
  display: grid;
  grid-template-columns: 4rem 1fr;
  gap: 14px 8px;
  align-items: baseline;
  margin: 0;
}

.clues dt {
  color: var(--amber);
  font-weight: 600;
}

.clues dd {
  margin: 0;
}

@variant phone {
  .panel {
    padding: 12px;
  }

  /* Below the dishes, this keeps the buttons and the readings on the first screen. */
  .under-tray {
    gap: 5px;
    padding-block: 6px;
  }

  header {
    row-gap: 0;
  }

  .story {
    min-height: 3lh;
  }
}

/* On a phone held sideways, what's above the cutaway leaves it room on the first screen. */
@variant sideways {
  .panel {
    gap: 6px;
    padding: 8px;
  }

  .under-tray {
    gap: 4px;
  }

  h2 {
    font-size: 1.1rem;
  }

  hgroup p {
    font-size: 0.8rem;
  }

  .picker {
    gap: 4px;
  }

  .picker button {
    width: 24px;
    height: 30px;
  }

  .story {
    font-size: 1rem;
  }
}
