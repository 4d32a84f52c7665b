.actions {
  display: flex;
  flex-wrap: wrap;
  gap: 8px;
}

.dip {
  min-width: 9.5rem;
}

.end {
  margin-inline-start: auto;
}

@media (width < 480px), (width >= 560px) and (height < 500px) {
  .actions {
    gap: 5px;
  }

  .actions button {
    padding-inline: 9px;
  }

  .dip {
    min-width: 8.6rem;
  }
}
