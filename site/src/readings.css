.readings {
  display: grid;
  grid-template-columns: repeat(auto-fit, minmax(3.1rem, 1fr));
  gap: 4px;
  margin: 0;
  padding: 0;
  list-style: none;
}

li {
  position: relative;
  display: grid;
  align-content: start;
  justify-items: center;
  margin: 0;
  padding: 3px 0;
  overflow: hidden;
  border-radius: 8px;
  background: rgb(255 255 255 / 0.05);
  font-size: 0.72rem;
  line-height: 1.25;
  text-align: center;
}

.reading {
  color: #fbf0dc;
  font-size: 1rem;
  font-variant-numeric: tabular-nums;
}

/* A bar grows along the bottom while the test runs. */
.testing {
  position: absolute;
  bottom: 0;
  left: 0;
  height: 3px;
  background: var(--primary);
}
