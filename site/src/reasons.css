/* A press goes through to whatever it happens to cover. */
:global(#reasons) { pointer-events: none }

ul {
  display: grid;
  gap: 0.15rem;
  width: var(--anchor-width);
  margin: 0;
  padding: 0.4rem 0.6rem;
  border: 2px solid var(--trouble);
  border-radius: 12px;
  background: var(--sheet);
  list-style: none;
}

li { margin: 0; font-size: 0.85rem; line-height: 1.25 }
strong { color: var(--trouble) }

/* On a sideways phone, it has to fit beside the field. */
@media (max-height: 28rem) { ul { width: 17rem } }
