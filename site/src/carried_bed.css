.carried {
  position: fixed;
  z-index: 10;
  overflow: visible;
  translate: -50% -50%;
  filter: drop-shadow(0 6px 6px #0006);
  pointer-events: none;
}
