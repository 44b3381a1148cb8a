.bout {
  display: grid;
  grid-template-columns: 18rem minmax(0, 1fr);
  align-items: start;
  gap: 1.4rem 2.5rem;
  outline: none;
}
aside { display: grid; gap: 1.6rem }

@media (max-width: 56rem) {
  .bout { grid-template-columns: minmax(0, 1fr); gap: 1rem }
  aside { display: contents }
}

@media (max-width: 40rem) {
  .bout { gap: 0.55rem }
}

@media (width > 56rem) {
  aside { position: sticky; top: 0.5rem; max-height: calc(100dvh - 1rem); margin: -0.4rem; padding: 0.4rem; overflow-y: auto }
}
