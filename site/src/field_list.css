.field-list { width: 50rem; max-width: calc(100vw - 1.5rem); background: var(--sheet) }

header { display: flex; align-items: center; gap: 0.8rem }
header h2 { margin: 0; font-size: 1.6rem }
header .aside { flex: 1; text-align: end }
h3 { margin: 1rem 0 0; font-size: 1.2rem }
#begun h3 { margin-bottom: 0.4rem }
p.aside { margin: 0.2rem 0 0.7rem }

.fields {
  --thumbnail-size: 5.2rem;
  display: grid;
  grid-template-columns: repeat(auto-fill, minmax(min(6.6rem, 30%), 1fr));
  gap: 0.3rem;
}

.field-card {
  position: relative;
  display: grid;
  grid-template-columns: 1fr;
  align-content: start;
  justify-items: center;
  gap: 0.3rem;
  padding: 0.6rem 0.2rem 0.4rem;
  border: 2px solid transparent;
  border-radius: 12px;
}

.field-card:hover { background: var(--paper) }
.field-card[aria-current=true] { border-color: var(--primary) }
.name { font-size: 0.8rem; font-weight: 600; line-height: 1.2; text-align: center }

.details {
  margin-top: -0.2rem;
  color: var(--faint-ink);
  font-size: 0.72rem;
  line-height: 1.2;
  text-align: center;
  overflow-wrap: anywhere;
}

/* On a narrow card, the line breaks before the number or the date, and not in the middle of it. */
.details span { display: inline-block }

.medal {
  position: absolute;
  top: 0.2rem;
  left: calc(50% + 1.5rem);
  display: grid;
  place-items: center;
  width: 1.5rem;
  height: 1.5rem;
  border-radius: 50%;
  background: #3c7a2c;
  box-shadow: 0 0 0 2px var(--sheet);
  color: white;
}

.medal.is-gold { background: #f2c130; color: #5a3d00 }

.more { display: flex; margin: 0.6rem auto 0 }
