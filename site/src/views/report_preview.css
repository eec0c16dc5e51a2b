/* The look fades a dialog in, which would begin again on paper and leave it pale. */
.preview { animation: none }

@media screen {
  .preview {
    display: flex;
    flex-direction: column;
    gap: 0;
    width: 100%;
    max-width: none;
    height: 100dvh;
    max-height: none;
    margin: 0;
    padding: 0;
    border: 0;
    border-radius: 0;
    background: var(--margin);
  }
  .reports { position: relative; flex: 1; margin: 0; padding: 0 0.5rem; overflow-y: auto; outline: none }
  .paper {
    max-width: 54rem;
    margin: 1rem auto;
    padding: clamp(0.75rem, 3vw, 2rem);
    border: 1px solid var(--strong-rule);
    background: var(--paper);
  }
  /* In a very large class, laying out every report takes seconds, and again for each comment. */
  .paper:nth-child(n + 21) { content-visibility: auto; contain-intrinsic-height: auto 60rem }
}

header {
  display: flex;
  flex-wrap: wrap;
  align-items: center;
  gap: 0.5rem;
  margin: 0;
  padding: 0.5rem 1rem;
  border-bottom: 1px solid var(--strong-rule);
}
h2 { margin-right: 0.5rem }
select { width: auto }
header span { margin-right: auto }
.paper > button { margin-bottom: 0.6rem }

/* The look prints an open dialog in place of the page, and in its light colors. */
@media print {
  .preview { display: block; width: auto; max-width: none; margin: 0; padding: 0; border: 0 }
  header, .empty, .paper > button, .preview ~ :global(dialog) { display: none }
  .reports { margin: 0; outline: none }
  .paper { zoom: 0.95 }
  .paper + .paper { break-before: page }
  .preview, .preview :global(*) {
    border-color: gray !important;
    border-radius: 0 !important;
    background: none !important;
    color: black !important;
  }
  .paper :global(:is(tr, li)) { break-inside: avoid }
  .paper :global(:is(h3, .heading)) { break-after: avoid }
}
