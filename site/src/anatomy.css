.anatomy {
  display: grid;
  grid-template-columns: minmax(0, 3fr) minmax(10.5rem, 2fr);
  gap: 10px;
  align-items: center;
}

#cutaway {
  width: 100%;
  aspect-ratio: 1;
  border-radius: 50%;
  background: radial-gradient(#22333e, #101920);
}

.layers {
  font-size: 0.78rem;
}

.layers .heading {
  display: flex;
  justify-content: space-between;
  margin: 0 0 4px;
  color: var(--muted-foreground);
}

.layers ol {
  margin: 0;
  padding: 0;
  list-style: none;
}

.layers li {
  display: grid;
  grid-template-columns: 5.5em 1fr 2.7em;
  gap: 4px;
  align-items: center;
  margin: 0;
  line-height: 1.75;
  /* In a wide font, a row would otherwise lose a line as its layer set. */
  white-space: nowrap;
}

.bar {
  height: 9px;
  border-radius: 5px;
  background: rgb(255 255 255 / 0.07);
}

.bar span {
  display: block;
  min-width: 3px;
  height: 100%;
  border-radius: inherit;
}

.speed {
  font-variant-numeric: tabular-nums;
  text-align: right;
}

@variant phone {
  .anatomy {
    grid-template-columns: minmax(0, 1fr) 9rem;
    gap: 6px;
  }

  .layers {
    font-size: 0.7rem;
  }

  .layers li {
    line-height: 1.55;
  }
}

/* On a phone held sideways, the list goes below the cutaway unless there's room beside it. */
@variant sideways {
  .anatomy {
    display: flex;
    flex-wrap: wrap;
    justify-content: center;
    align-items: start;
  }

  #cutaway {
    flex: 1 1 11rem;
    min-width: 0;
    max-width: calc(100svh - 146px);
  }

  .layers {
    flex: 1 1 9rem;
  }
}
