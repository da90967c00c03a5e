/* A press goes through to whatever it happens to cover. */
:global(#callouts) { pointer-events: none }

.callouts { display: grid; gap: 0.25rem; width: var(--anchor-width); max-width: calc(100vw - 10px) }

/* On a sideways phone, they have to fit beside the field. The height and the variable are app.css's. */
@media (max-height: 28rem) { .callouts { width: var(--narrowest-panels) } }
