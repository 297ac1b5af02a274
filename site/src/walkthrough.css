.walkthrough { --extra-line: 0px; width: min(94vw, 860px, (100dvh - 300px - var(--extra-line)) * 1.63); min-width: min(94vw, 420px); max-width: none; padding: 22px; border-radius: 22px; }
.close { position: absolute; top: 14px; right: 14px; }
.whereabouts { margin: 0; padding-right: 36px; color: var(--muted-foreground); }
h2 { margin: 0 0 10px; font-size: 1.6rem; font-weight: 800; overflow-wrap: anywhere; }
div > :global(canvas) { border-radius: 14px; background: var(--paper); }

/* Every page is the same height, so that Next stays under the finger. Taking an offcut and
   keeping one can make a step's words a line longer. */
.with-offcuts { --extra-line: 1.56rem; }
.wording { min-height: calc(2lh + var(--extra-line)); margin: 0; font-size: 1.15rem; line-height: 1.35; }
.wording.last { margin-top: calc(var(--strip-height) + 28px); }

footer { display: flex; flex-wrap: nowrap; align-items: center; gap: 16px; }
footer button { flex: none; min-width: 96px; min-height: 44px; }
progress { flex: 1; min-width: 0; }

@media (max-width: 560px) {
  .walkthrough { padding: 14px; }
  h2 { font-size: 1.25rem; }
  .wording { min-height: calc(5lh + var(--extra-line)); font-size: 1.05rem; }
}

/* On a phone on its side, the words go beside the picture. The dialog fills the window whatever it
   holds, so that Next stays under the finger. */
@media (min-width: 561px) and (max-height: 500px) {
  .walkthrough { --strip-height: 24px; display: grid; grid-template-rows: 1fr auto; gap: 6px; width: min(100vw - 16px, 960px); height: calc(100dvh - 16px); max-height: none; padding: 10px 12px; }
  .close { top: 6px; right: 6px; margin: 0; }

  /* The picture is as large as it can be above the strip and the buttons, up to half the width. */
  .page { display: grid; grid-template: auto auto 1fr auto / min(48%, (100dvh - 126px) * 1.62) minmax(0, 1fr); column-gap: 14px; margin: 0; }
  .page > :global(canvas) { grid-area: 1 / 1 / 4; }
  .page > :global(.strip) { grid-area: 4 / 1 / auto / -1; margin: 10px 0 4px; }
  .whereabouts { margin-right: 28px; padding: 0; font-size: 0.88rem; }
  h2 { margin: 0 28px 4px 0; font-size: 1.25rem; line-height: 1.2; }
  .wording, .wording.last { min-height: 0; margin: 0; font-size: 1.05rem; }
  footer { margin: 0; }

  /* A toast goes over the progress bar, since its usual corner is where Next is. */
  .walkthrough :global(.toasts) { --toasts-inset: auto 0 18px; margin-inline: auto; }
}

/* Stet's look would print an open dialog in place of the page. */
@media print {
  .walkthrough { display: none; }
}
