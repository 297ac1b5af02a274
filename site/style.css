@import "stet/look";

@palette { color: #d81b78 }

:root {
  --radius: 12px;
  --font-heading: ui-rounded, "Arial Rounded MT Bold", "Nunito", var(--font-sans);

  /* Pictures are painted for a pale background, so they keep one in dark mode too. */
  --paper: #fdfbff;
  --ink: #2a1b3d;
  --strip-height: 30px;
}

body { background: light-dark(#fbf4f1, #191320); }
main { max-width: 1320px; margin: 0 auto; padding: 0 24px 64px; }
canvas { display: block; width: 100%; height: auto; }

.panel {
  background: light-dark(white, #251d30);
  border-radius: 22px;
  box-shadow: 0 1px 2px rgb(60 20 80 / 0.08), 0 8px 28px rgb(60 20 80 / 0.07);
}

.masthead { display: flex; align-items: center; justify-content: space-between; gap: 16px; padding: 18px 0; }
.masthead h1 { font-size: 1.65rem; font-weight: 800; }
.masthead em { font-style: normal; color: var(--primary-text); }
.masthead p { margin: 0; color: var(--muted-foreground); }
.masthead .row { flex-wrap: nowrap; --gap: 6px; }

.studio { display: grid; grid-template-columns: minmax(0, 1fr) 430px; gap: 18px; }
.showcase { display: flex; flex-direction: column; gap: 12px; }

.tile {
  display: grid;
  grid-template-columns: minmax(0, 1fr);
  overflow: hidden;
  padding: 0 0 5px;
  border: 2px solid #ece5f3;
  border-radius: 14px;
  background: var(--paper);
  color: var(--ink);
  font-size: 0.82rem;
  font-weight: 600;
  text-align: center;
  justify-content: stretch;
  gap: 0;
}
.tile:hover { border-color: #cdbbdf; }
.tile[aria-pressed="true"] { border-color: var(--primary); }

.slider { display: flex; flex-wrap: wrap; justify-content: space-between; gap: 0 8px; font-size: 0.88rem; }
.slider output { color: var(--muted-foreground); font-variant-numeric: tabular-nums; }
.slider input { width: 100%; margin: 0; }
.slider.absent span { color: var(--muted-foreground); }

/* The tabs' markup is the widget's, so these can't go in workbench.css. */
.workbench [role="tablist"] { display: grid; grid-template-columns: repeat(4, 1fr); gap: 6px; border: 0; box-shadow: none; }
.workbench [role="tab"] { justify-content: center; margin: 0; min-height: 32px; height: auto; padding: 0; border: 0; border-radius: 99px; background: light-dark(#f5f0f8, #382d47); color: var(--foreground); font-weight: 600; box-shadow: none; }
.workbench [role="tab"][aria-selected="true"] { background: var(--foreground); color: var(--card); }
.workbench [role="tabpanel"] { padding: 0; }

@media screen and (max-width: 960px) {
  main { padding-inline: 12px; }
  .masthead { flex-wrap: wrap; gap: 8px; padding: 12px 0; }
  .studio { grid-template-columns: minmax(0, 1fr); gap: 12px; }
  .showcase { display: contents; }
}

/* On a phone, the portrait stays in sight while the controls scroll under it. */
@media screen and (max-width: 600px) and (min-height: 620px) {
  .studio .stage { position: sticky; top: 0; z-index: 2; }

  /* So a control that takes the focus has to be scrolled clear of the portrait's height. */
  .studio :is(.shelf, .workbench) * { scroll-margin-top: calc(100vw * 2 / 3 + 64px); }
}

@media (max-width: 560px) {
  :root { --strip-height: 14px; }
}

.sharing { --gap: 2px; }

/* On paper there's just the portrait and the instructions. */
@media print {
  body { background: none; }
  main { padding: 0; print-color-adjust: exact; }
  .masthead, .workbench, .shelf, .repertoire, .options, .sharing, .stage > footer, .stage svg { display: none !important; }
  .studio { display: block; width: 13cm; margin: 0 auto; }
  .panel { box-shadow: none; }
}
