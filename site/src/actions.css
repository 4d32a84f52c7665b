.actions {
  display: flex;
  flex-wrap: wrap;
  gap: 8px;
}

.dip {
  min-width: 9.5rem;
}

.end {
  margin-inline-start: auto;
}
