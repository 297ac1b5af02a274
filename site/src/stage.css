.stage {
  color-scheme: light;
  position: relative;
  display: grid;
  flex: 1;
  align-content: end;
  overflow: hidden;
  padding: 34px 0 20px;
  background:
    radial-gradient(ellipse 60% 65% at 50% 48%, #fff 20%, #fff0),
    linear-gradient(155deg, #ffe3ef, #efe4ff 50%, #d8f1ff);
  color: var(--ink);
}

header, footer { position: absolute; z-index: 1; inset-inline: 16px; display: flex; align-items: center; justify-content: space-between; gap: 8px; pointer-events: none; }
header > *, footer button { pointer-events: auto; }
header { top: 12px; }
footer { bottom: 10px; min-height: 32px; justify-content: start; }
footer small { margin-right: auto; color: #64557a; }
footer button { flex: none; background: #fffd; color: var(--ink); }
footer button[aria-pressed="true"] { background: var(--ink); color: white; }

.name { display: flex; flex-direction: row-reverse; align-items: center; justify-content: start; gap: 4px; min-width: 0; color: #64557a; }
.name input {
  field-sizing: content;
  width: auto;
  min-width: 0;
  height: auto;
  padding: 2px 6px;
  border-color: transparent;
  background: none;
  box-shadow: none;
  color: var(--ink);
  font: 800 1.7rem var(--font-heading);
  text-overflow: ellipsis;
}
.name input::placeholder { color: var(--ink); opacity: 1; }
.name input:focus::placeholder { opacity: 0.35; }
.name input:hover { background: #fff8; }

.tally { display: flex; flex: none; align-items: center; gap: 6px; color: inherit; text-decoration: none; padding: 5px 12px; border-radius: 99px; background: #fffb; font-weight: 600; }

.turntable { cursor: grab; touch-action: pan-y pinch-zoom; user-select: none; outline-offset: -4px; }
.turntable:active { cursor: grabbing; }

@media (max-width: 560px) {
  header { inset-inline: 8px; top: 8px; }
  .name input { font-size: 1.15rem; }
  footer { justify-content: end; }
  footer small { display: none; }
  .stage { padding: 40px 0 34px; }
  .tally { padding: 3px 8px; font-size: 0.75rem; }
}
