.walkthrough { --extra-line: 0px; width: min(94vw, 860px, (100dvh - 300px - var(--extra-line)) * 1.63); min-width: min(94vw, 420px); max-width: none; padding: 22px; border-radius: 22px; }
.close { position: absolute; top: 14px; right: 14px; }
.whereabouts { margin: 0; padding-right: 36px; color: var(--muted-foreground); }
h2 { margin: 0 0 10px; font-size: 1.6rem; font-weight: 800; overflow-wrap: anywhere; }
div > :global(canvas) { border-radius: 14px; background: var(--paper); }

/* Every page is the same height, so that Next stays under the finger. Taking an offcut and
   keeping one can make a step's words a line longer. */
.with-offcuts { --extra-line: 1.56rem; }
.wording { min-height: calc(2lh + var(--extra-line)); margin: 0; font-size: 1.15rem; line-height: 1.35; }
.wording.last { margin-top: calc(var(--strip-height) + 28px); }

footer { display: flex; flex-wrap: nowrap; align-items: center; gap: 16px; }
footer button { flex: none; min-width: 96px; min-height: 44px; }
progress { flex: 1; min-width: 0; }

@media (max-width: 560px) {
  .walkthrough { padding: 14px; }
  h2 { font-size: 1.25rem; }
  .wording { min-height: calc(5lh + var(--extra-line)); font-size: 1.05rem; }
}
