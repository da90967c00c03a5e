#shed-remark { min-height: 3.9em; color: var(--faint-ink); font-size: 0.88rem; line-height: 1.3 }
#shed-remark.is-refusal { color: var(--trouble) }

/* The rest of the shed shrinks at this width too, in shed.css. */
@media (max-width: 44rem) { #shed-remark { font-size: 0.82rem } }

#floating-remark { box-shadow: 0 2px 18px #0006; font-size: 0.85rem; line-height: 1.25 }
#floating-remark.is-refusal { color: var(--trouble) }
#floating-remark:not(.is-refusal) { border-color: var(--primary) }
