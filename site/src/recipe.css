.recipe { display: grid; grid-template-columns: minmax(0, 1fr); gap: 18px; margin-top: 40px; scroll-margin-top: 16px; }
header { display: flex; flex-wrap: wrap; align-items: center; gap: 8px 18px; }
h2 { margin: 0; font-size: 1.6rem; font-weight: 800; overflow-wrap: anywhere; }

.supplies { display: flex; flex-wrap: wrap; gap: 6px 16px; margin: 0; padding: 0; list-style: none; }
.supplies li { display: flex; align-items: center; gap: 6px; margin: 0; }
.supplies i { width: 26px; height: 10px; border-radius: 9px; box-shadow: inset 0 -2px 2px #0003; }

.split { margin: 0; }

.balloons { display: flex; flex-wrap: wrap; gap: 18px; }
.balloon { flex-grow: 1; min-width: 0; padding: 20px; }
.balloon header { align-items: baseline; justify-content: space-between; row-gap: 0; }
h3 { margin: 0; font-size: 1.15rem; }
.sum { margin: 0; color: var(--muted-foreground); }

ol { display: grid; grid-template-columns: repeat(auto-fill, minmax(210px, 1fr)); gap: 18px 14px; margin: 0; padding: 0; list-style: none; }
.step { margin: 0; }
.step :global(canvas) { border: 1px solid #ece5f3; border-radius: 14px; background: var(--paper); }
.step-title { display: flex; align-items: baseline; gap: 7px; margin: 8px 2px 4px; }
.step h4 { display: flex; flex: 1; justify-content: space-between; gap: 8px; margin: 0; font-size: 0.95rem; }
.step h4 b { white-space: nowrap; }
.step p { margin: 0 2px; color: var(--muted-foreground); font-size: 0.88rem; line-height: 1.35; }

.step button { display: block; width: 100%; padding: 0; border-radius: 14px; cursor: zoom-in; }
.preparation { margin: 2px 0 0; }

.step-number {
  flex: none;
  min-width: 24px;
  border-radius: 7px;
  background: var(--foreground);
  color: var(--card);
  font-size: 0.85rem;
  font-weight: 800;
  line-height: 22px;
  text-align: center;
}

@media (max-width: 560px) {
  .balloon { padding: 14px; }
  ol { grid-template-columns: 1fr 1fr; }
}

@media print {
  .recipe, .balloons { display: block; margin-top: 16px; }
  .split { margin-top: 8px; }
  .balloon { padding: 14px 0 0; }
  .balloon header, .preparation { break-after: avoid; }
  ol { grid-template-columns: repeat(4, 1fr); break-before: avoid; }
  .step { break-inside: avoid; }
}
