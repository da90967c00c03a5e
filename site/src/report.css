#report { overflow-y: auto }
header { display: flex; align-items: center; justify-content: space-between }
label { color: var(--faint-ink); font-size: 0.85rem }

.summary { color: var(--faint-ink); font-size: 0.88rem }
.summary.is-bad { color: var(--trouble); font-weight: 600 }

.mistakes { margin: -0.3rem -0.4rem; padding: 0; list-style: none }
.failures { max-height: 9.5rem; margin: 0 0 0 0.6rem; padding: 0; overflow-y: auto; list-style: none }
li { margin: 0 }

li button {
  display: grid;
  grid-template: "picture place" "picture cause" / auto 1fr;
  align-items: center;
  gap: 0 0.6rem;
  width: 100%;
  padding: 0.25rem 0.4rem;
  border-radius: 8px;
  font-size: 0.85rem;
  line-height: 1.25;
  text-align: start;
  outline-offset: -2px;
}

li button:hover { background: var(--paper) }
.picture { grid-area: picture; display: flex }
.cause { color: var(--faint-ink) }

li .mistake { grid-template: "picture words arrow" / auto 1fr auto }
.cost { color: var(--trouble); font-weight: 600; white-space: nowrap }

#chosen-mistake { border-radius: 8px; outline: 2px solid var(--trouble); outline-offset: -1px }

/* Its words stay in view as the report is scrolled through its rows. */
#chosen-mistake .mistake { position: sticky; top: -0.9rem; z-index: 1; background: var(--paper) }
.failures button { scroll-margin-top: 4rem }
.wording { margin: 0.3rem 0.5rem; font-size: 0.85rem; font-style: italic; line-height: 1.25 }
