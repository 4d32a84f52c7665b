.readings {
  display: grid;
  grid-template-columns: repeat(auto-fit, minmax(3.1rem, 1fr));
  gap: 4px;
  margin: 0;
  padding: 0;
  list-style: none;
}

li {
  position: relative;
  display: grid;
  align-content: start;
  justify-items: center;
  margin: 0;
  padding: 3px 0;
  overflow: hidden;
  border-radius: 8px;
  background: rgb(255 255 255 / 0.05);
  font-size: 0.72rem;
  line-height: 1.25;
  text-align: center;
}

.reading {
  color: var(--cream);
  font-size: 1rem;
  font-variant-numeric: tabular-nums;
}

.verdict {
  color: var(--right-green);
  line-height: 1.25rem;
}

.verdict.missed {
  color: var(--wrong-red);
}

.found {
  display: grid;
  color: var(--cream);
  font-size: 0.66rem;
}

/* A bar grows along the bottom while the test runs. */
.testing {
  position: absolute;
  bottom: 0;
  left: 0;
  height: 3px;
  background: var(--primary);
}

/* On a desk, one line keeps the whole of Cook and spin's panel on the screen. */
@media (width >= 900px) and (height >= 500px) {
  .slim {
    margin-block: -4px -6px;
  }

  .slim li {
    display: flex;
    flex-wrap: wrap;
    gap: 0 4px;
    justify-content: center;
    align-items: baseline;
  }

  .slim .reading {
    font-size: 0.85rem;
  }
}

h3 {
  margin: 0 0 4px;
  color: var(--muted-foreground);
  font-family: var(--font-sans);
  font-size: 0.78rem;
  font-weight: 400;
}

dl {
  display: flex;
  flex-wrap: wrap;
  gap: 4px 10px;
  justify-content: space-between;
  margin: 0;
  font-size: 0.85rem;
  line-height: 1.3;
}

dt {
  color: var(--amber);
  font-size: inherit;
  font-weight: 600;
}

dd {
  margin: 0;
}

.from {
  color: var(--muted-foreground);
  font-size: 0.72rem;
}
