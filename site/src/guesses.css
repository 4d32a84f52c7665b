.guesses {
  display: grid;
  gap: 8px;
  align-content: space-between;
  padding: 14px 18px;
  border-radius: 16px;
  background: rgb(23 34 42 / 0.82);
}

/* Where there's room, the card lies over the spring, with each guess above its egg. */
@container (width >= 600px) {
  .guesses {
    position: absolute;
    inset: 0 0 auto;
    min-height: 40.5cqw;
    padding-inline: 4cqw;
    border-radius: 18px 18px 0 0;
    backdrop-filter: blur(5px);
  }
}

header,
footer {
  display: flex;
  gap: 12px;
  justify-content: space-between;
  align-items: center;
}

h2 {
  margin: 0;
  color: var(--cream);
  font-family: var(--font-heading);
  font-size: 1.5rem;
  font-weight: 500;
}

p {
  margin: 0;
  color: #b4c0c8;
  font-size: 0.9rem;
}

footer button {
  flex: none;
}

.eggs {
  display: grid;
  grid-template-columns: repeat(3, 1fr);
  gap: 4cqw;
}

fieldset {
  display: block;
  min-width: 0;
  margin: 0;
  padding: 0;
  border: 0;
}

legend {
  width: 100%;
  margin: 0 0 6px;
  padding: 0;
  text-align: center;
}

.choices {
  display: flex;
  flex-wrap: wrap;
  gap: 6px;
}

label {
  position: relative;
  display: block;
  flex: 1 0 3.1rem;
  margin: 0;
  padding: 7px 0;
  text-align: center;
  border-radius: 10px;
  background: rgb(255 255 255 / 0.08);
  cursor: pointer;
}

/* Four choices make two even rows. */
.choices:has(:nth-child(4)) label {
  flex-basis: 40%;
}

/* The radio button is unseen, and covers its label. */
input[type="radio"] {
  position: absolute;
  inset: 0;
  width: 100%;
  height: 100%;
  margin: 0;
  opacity: 0;
  cursor: inherit;
}

label:has(:checked) {
  background: var(--cream);
  color: var(--dark-brown);
}

label:has(:focus-visible) {
  outline: 2px solid var(--primary);
  outline-offset: 2px;
}

.answer {
  min-height: 1lh;
  margin-top: 4px;
  color: var(--right-green);
  text-align: center;
}

.answer.wrong {
  color: var(--wrong-red);
}
