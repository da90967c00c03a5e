/* A press goes through to whatever it happens to cover. */
:global(#field-notes) { pointer-events: none }

.notes { display: grid; gap: 0.25rem; width: var(--anchor-width); max-width: calc(100vw - 10px) }

p, ul {
  margin: 0;
  padding: 0.4rem 0.6rem;
  border: 2px solid var(--trouble);
  border-radius: 12px;
  background: var(--sheet);
}

p { box-shadow: 0 2px 18px #0006 }
p:not(.is-refusal) { border-color: var(--primary) }
ul { display: grid; gap: 0.15rem; list-style: none }
p, li { margin: 0; font-size: 0.85rem; line-height: 1.25 }
strong, .is-refusal { color: var(--trouble) }

/* On a sideways phone, it has to fit beside the field. */
@media (max-height: 28rem) { .notes { width: 17rem } }
