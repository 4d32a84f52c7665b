.actions {
  display: flex;
  flex-wrap: wrap;
  gap: 8px;
}

.dip {
  min-width: 9.5rem;
}

.end {
  margin-inline-start: auto;
}

@variant phone {
  .actions {
    gap: 5px;
  }

  .actions button {
    padding-inline: 9px;
  }

  .dip {
    min-width: 8.6rem;
  }
}
