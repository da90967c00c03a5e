.rules { display: grid; gap: 0.55rem; margin: 0; padding: 0; list-style: none }

li {
  display: grid;
  grid-template: "picture title detail" "picture wording wording" / auto 1fr auto;
  align-items: center;
  column-gap: 0.6rem;
  margin: 0;
  font-size: 0.85rem;
  line-height: 1.25;
}

.picture { grid-area: picture; display: flex; --icon-size: 2.1rem }
.wording { grid-area: wording; color: var(--faint-ink) }

.detail {
  --icon-size: 1.15rem;
  display: flex;
  align-items: center;
  gap: 3px;
  color: var(--faint-ink);
  font-size: 0.72rem;
  white-space: nowrap;
}
