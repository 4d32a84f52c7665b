.tray {
  --dish-size: 76px;
  container-type: inline-size;
  display: grid;
  gap: 6px;
  padding: 10px 12px;
  border: 1px solid #7a3b2a;
  border-radius: 18px;
  background: linear-gradient(#3a1f1a, #2a1715);
}

header,
footer {
  display: flex;
  gap: 8px;
  justify-content: space-between;
  align-items: center;
}

p {
  margin: 0;
  color: #e3cdb8;
  font-size: 0.85rem;
  line-height: 1.25;
}

#standing {
  color: var(--cream);
  font-family: var(--font-heading);
  font-size: 1.1rem;
}

#standing.won { color: var(--right-green) }
#standing.lost { color: var(--wrong-red) }

/* There's room for a cut egg, so that serving one doesn't move the buttons below. */
footer {
  flex-wrap: wrap;
  gap: 4px;
  min-height: 44px;
  margin-block: -3px -4px;
}

/* Where the words would get less room than this, the button goes below them. */
footer p {
  flex: 1 7rem;
}

footer button {
  margin-inline-start: auto;
}

ol {
  display: grid;
  grid-auto-columns: minmax(0, 1fr);
  grid-auto-flow: column;
  gap: 3px;
  margin: 0;
  padding: 0;
  list-style: none;
}

li {
  position: relative;
  display: grid;
  justify-items: center;
  margin: 0;
  padding: 2px 0 4px;
  border-radius: 12px;
  background: rgb(255 225 190 / 0.06);
  font-size: 0.78rem;
  line-height: 1.25;
  white-space: nowrap;
}

li.filled {
  background: rgb(134 224 168 / 0.13);
}

li.aimed {
  background: rgb(255 250 225 / 0.2);
  box-shadow: 0 0 0 3px rgb(255 250 225 / 0.85);
}

kbd {
  position: absolute;
  top: 2px;
  left: 4px;
  min-width: 0;
  padding: 0;
  border: 0;
  background: none;
  box-shadow: none;
  color: #b79c88;
  font-size: 0.68rem;
}

b {
  color: var(--cream);
}

.wants {
  color: var(--amber);
}

li canvas {
  width: min(100%, var(--dish-size));
  aspect-ratio: 1;
}

/* A miss is stamped across the top of its dish. */
.outcome {
  position: absolute;
  top: 1.1rem;
  padding: 0 3px;
  border-radius: 4px;
  background: #c8372d;
  color: white;
  font-size: 0.68rem;
  rotate: -8deg;
}

.outcome:empty {
  padding: 0;
}

/* A filled dish has its egg there instead, and the words go where its button was. */
.filled .outcome {
  position: static;
  align-content: center;
  height: 1.75rem;
  margin-top: 3px;
  padding: 0;
  background: none;
  color: var(--right-green);
  rotate: none;
}

li button {
  height: 1.75rem;
  min-height: 0;
  margin-top: 3px;
  padding: 0 8px;
  background: rgb(255 225 190 / 0.14);
}

li button:hover:enabled {
  background: rgb(255 225 190 / 0.26);
}

@variant phone {
  .tray {
    --dish-size: 58px;
    gap: 4px;
    padding: 6px 8px;
  }

  li {
    font-size: 0.66rem;
  }
}

/* Where six dishes won't go in a row, they make two rows of smaller ones. */
@container (width < 345px) {
  ol {
    --dish-size: 46px;
    grid-template-columns: repeat(3, 1fr);
    grid-auto-flow: row;
  }

  footer button {
    margin-bottom: 4px;
  }
}
