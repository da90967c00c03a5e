.patches {
  position: absolute;
  inset: 0;
  display: grid;
  grid-template: repeat(var(--side), minmax(0, 1fr)) / repeat(var(--side), minmax(0, 1fr));
}

.patch { all: unset; position: relative; cursor: pointer; -webkit-tap-highlight-color: transparent }
.patch::after { content: ""; position: absolute; inset: 1px; border-radius: 16% }
.patch.is-chosen::after { box-shadow: 0 0 0 2px #241a0e, inset 0 0 0 3px white }
.patch:focus-visible::after { outline: 3px dashed white; outline-offset: -7px }

/* A finger can still scroll the page from any other patch. */
.patch.can-drag { cursor: grab; touch-action: none }
