/* The page has four layouts: three columns on a laptop, two on a tablet, two on a sideways phone,
   and one on an upright phone. A length that two rules have to agree on is a variable here. A media
   query can't read one, so each query that depends on something else says so. */
.page {
  /* The margin at each side of the page. An upright phone has the narrow one. */
  --gutter: 1.5rem;
  --narrow-gutter: 0.75rem;

  /* What's kept clear above a column that sticks as the page scrolls, and below a sticking field. */
  --clearance: 0.5rem;

  /* In every layout, this leaves seven patches of 24px between the rails, or more with large text.
     The query "height < 14.5rem" has to change with the 13.5rem. */
  --least-field: max(216px, min(13.5rem, 100vw - 2 * var(--narrow-gutter)));

  /* No column of panels is wider than this. */
  --widest-panels: 22rem;

  /* With two columns: the panels' least width, the gap between them and the field, and the width
     that the gap and the gutters leave for the two to share. */
  --narrowest-panels: 17rem;
  --column-gap: 1rem;
  --both-columns: calc(100vw - 2 * var(--gutter) - var(--column-gap));

  max-width: 90rem;
  margin: 0 auto;
  padding: 0 var(--gutter) 1rem;
}

header { display: flex; align-items: center; gap: 0.5rem; height: 3.75rem }
h1 { display: flex; align-items: center; gap: 0.6rem; margin: 0 auto 0 0; font-size: 1.4rem }
h1 img { width: 1.9rem }

/* The field is as large as it can be while the years below it stay on the screen. */
main {
  --least-laptop-field: 22rem;
  --field-size: max(var(--least-field), clamp(var(--least-laptop-field), min(100vh - 12rem, 46vw), 44rem));
  --side-column: minmax(16rem, var(--widest-panels));
  display: grid;
  grid-template-columns: var(--side-column) var(--field-size) var(--side-column);
  justify-content: center;
  align-items: start;
  gap: 1.5rem;
}

.left, .middle, .right { display: grid; grid-template-columns: minmax(0, 1fr); gap: 0.75rem }

.intro { display: grid; gap: 0.2rem }
.intro h2 { font-size: 2rem; line-height: 1.1 }
.intro .note { color: var(--faint-ink); font-size: 0.92rem }

.intro .label {
  color: var(--primary-text);
  font-size: 0.75rem;
  font-weight: 700;
  letter-spacing: 0.08em;
  text-transform: uppercase;
}

.field { container-type: inline-size; margin: 0; padding: 0; border-radius: 20px }
.seasons { display: grid; grid-template-columns: 1fr auto; align-items: center; gap: 0.75rem }
.shed-place { display: grid; gap: 0.4rem }

.findings { display: contents }

/* An open history stays on the screen, even if its place is further down. */
.history-place.is-open {
  position: sticky;
  bottom: 0.5rem;
  z-index: 2;
  border-radius: 14px;
  box-shadow: 0 2px 18px #0004;
}

/* The side columns scroll by themselves, so no hint or mistake changes the page's height, which
   could move the field. */
@media screen and (width > 66rem) {
  .left, .right { position: sticky; top: var(--clearance); max-height: calc(100dvh - 4.75rem); overflow-y: auto }
  .left { margin-inline: -4px; padding: 0 4px 4px }
  .right { border-radius: 14px }
  .right:has(.is-open) { scroll-padding-bottom: 15rem }
  .history-place.is-open { bottom: 0 }
}

/* On a tablet or a sideways phone, the panels share one column beside the field. Each has its own
   place in main, since an open history can rise no higher than the top of its parent. */
@media (max-width: 66rem) {
  main {
    --panels-column: minmax(var(--narrowest-panels), var(--widest-panels));
    --tallest-field: calc(100svh - 2 * var(--clearance));
    --tallest-report: 17rem;
    --room-for-history: 13rem;
    grid-template: "intro intro" "middle shed" "middle rules" "middle report" "middle history" 1fr
      / minmax(var(--least-field), min(36rem, var(--tallest-field))) var(--panels-column);
    justify-content: safe center;
    gap: 0.75rem var(--column-gap);
  }

  .left, .right { display: contents }
  .intro { grid-area: intro }
  .shed-place { grid-area: shed }
  .middle { grid-area: middle; position: sticky; top: var(--clearance) }
  .rules-place { grid-area: rules }
  .history-place { grid-area: history }
  .seasons { grid-template-columns: 1fr }

  .report-place {
    grid-area: report;
    display: grid;
    grid-template: minmax(0, 1fr) / minmax(0, 1fr);
    max-height: var(--tallest-report);
  }

  /* This keeps room for the report, or else the page would scroll back as it shrank. */
  main::after {
    content: "";
    grid-area: report / report / history;
    height: calc(var(--tallest-report) + var(--room-for-history));
    pointer-events: none;
  }
}

/* On an upright phone there's one column, with the shed right under the field. */
@media (max-width: 33rem), (max-width: 44rem) and (height > 28rem) {
  .page { padding-inline: var(--narrow-gutter) }
  header { height: 3rem; gap: 0 }
  h1 { gap: 0.4rem; font-size: 1.1rem }
  h1 img { width: 1.5rem }

  main {
    --widest-column: 30rem;
    --field-size: max(var(--least-field), min(var(--widest-column), 100vw - 2 * var(--narrow-gutter), 100svh - 8rem));
    grid-template: "intro" "field" "shed" "seasons" "report" "rules" "history"
      / minmax(var(--least-field), var(--widest-column));
    gap: 0.6rem;
  }

  main::after { content: none }

  .middle { display: contents }
  .intro h2 { font-size: 1.5rem }
  .intro .note { font-size: 0.85rem; line-height: 1.3 }
  .field { grid-area: field; justify-self: center; width: 100%; max-width: var(--field-size) }
  .seasons { grid-area: seasons }
  .report-place { max-height: none }
}

/* On a sideways phone, the field is as large as it can be while all of it fits on the screen.
   This takes the tablet's windows that are short, and aren't an upright phone's. callouts.css asks
   about the same height. */
@media (33rem < width <= 66rem) and (max-height: 28rem) {
  main {
    --field-size: max(var(--least-field), min(var(--tallest-field), var(--both-columns) - var(--narrowest-panels)));
    grid-template-columns: var(--field-size) var(--panels-column);
  }

  .seasons { --thumbnail-size: 2.4rem }
}

/* A field that's taller than the window has to scroll with the page. This height is the 13.5rem of
   --least-field, with --clearance above and below it. */
@media (height < 14.5rem) {
  .middle { position: static }
}

/* While a mistake is chosen, the report and any history make one panel that stays on the screen,
   clear of the field. A laptop has no need of it. Each query here repeats its layout's, above. */

/* On a tablet, it lies over the column of panels. The phones start from these rules too. */
@media (max-width: 66rem) {
  .has-choice {
    position: fixed;
    inset: auto var(--gutter) 0.25rem auto;
    z-index: 2;
    display: flex;
    flex-direction: column;
    gap: 0.25rem;
    width: clamp(var(--narrowest-panels), var(--both-columns) / 2, var(--widest-panels));
    max-height: min(28rem, 100dvh - 0.5rem);
    border-radius: 14px;
    background: var(--paper);
    box-shadow: 0 2px 18px #0004;
  }

  .has-choice .report-place { flex-shrink: 100; min-height: 6rem; max-height: none }
  .has-choice .history-place { position: static; overflow-y: auto; box-shadow: none }
  .has-choice .history-place:not(.is-open) { display: none }
}

/* On an upright phone, it takes the height that the field leaves. */
@media (max-width: 33rem), (max-width: 44rem) and (height > 28rem) {
  .page { --tallest-choice: 26rem }

  .has-choice {
    inset-inline: 0.25rem;
    width: auto;
    max-height: clamp(7.25rem, 100dvh - var(--field-size) - 0.75rem, var(--tallest-choice));
  }

  /* What's under the report can still be scrolled to, and comes clear of it with the focus. */
  .page:has(.has-choice) { padding-bottom: var(--tallest-choice) }
  .page:has(.has-choice) :is(.shed-place, .seasons) :global(button) { scroll-margin-bottom: var(--tallest-choice) }
}

/* On a sideways phone, it takes the width that the field leaves. If that's more than it can use,
   the two columns are centered, so half of what's spare is on its right. */
@media (33rem < width <= 66rem) and (max-height: 28rem) {
  .has-choice {
    --beside-field: calc(var(--both-columns) - var(--field-size));
    right: calc(var(--gutter) + max(0px, var(--beside-field) - var(--widest-panels)) / 2);
    width: min(var(--widest-panels), var(--beside-field));
  }
}
