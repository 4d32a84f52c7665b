.toolbar {
  display: flex;
  flex-wrap: wrap;
  gap: 8px;
}

.toolbar .end {
  margin-inline-start: auto;
}

.toolbar [aria-pressed="true"] {
  background: rgb(245 166 35 / 0.18);
  color: var(--amber);
}

.how {
  display: grid;
  grid-template-columns: repeat(auto-fit, minmax(11rem, 1fr));
  gap: 6px 20px;
  margin: 0;
  padding: 0 4px;
  color: #b4c0c8;
  font-size: 0.88rem;
  list-style: none;
}

.how li {
  margin: 0;
}

.how b {
  color: var(--amber);
}

/* A narrow toolbar keeps to one row, and leaves these words for screen readers. */
@container (width < 620px) {
  .toolbar {
    gap: 4px;
  }

  .toolbar button:not(.icon) {
    padding-inline: 9px;
  }

  .label {
    position: absolute;
    width: 1px;
    overflow: hidden;
    clip-path: inset(50%);
    white-space: nowrap;
  }
}
