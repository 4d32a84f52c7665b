figure {
  margin: 0;
}

figcaption {
  display: flex;
  flex-wrap: wrap;
  gap: 0 10px;
  margin: 0 0 4px;
  color: var(--muted-foreground);
  font-size: 0.72rem;
}

figcaption > :first-child {
  margin-right: auto;
}

.key::before {
  content: "";
  display: inline-block;
  width: 8px;
  height: 8px;
  margin-right: 4px;
  border-radius: 2px;
}

.key-shell::before { background: white }
.key-white::before { background: #3f8fb0 }
.key-yolk::before { background: #f2800d }
.key-touch::before { background: #94493f }

#chart {
  display: block;
  width: 100%;
  aspect-ratio: 460 / 140;
}

@variant phone {
  figcaption > :first-child {
    width: 100%;
  }
}
