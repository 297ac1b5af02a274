.workbench { display: flex; flex-direction: column; gap: 14px; padding: 18px; }
h2 { margin: auto 0 0; padding-top: 12px; border-top: 1px solid var(--border); font-size: 1rem; }

.styles { display: grid; grid-template-columns: repeat(3, 1fr); gap: 8px; }
.sliders { display: grid; grid-template-columns: 1fr 1fr; gap: 10px 22px; }

.swatches { display: grid; grid-template-columns: repeat(12, 1fr); gap: 8px 6px; margin: 16px 0 0; padding: 0; border: 0; }
.swatches .link { grid-column: 1 / -1; justify-self: start; }

.swatch {
  min-height: 0;
  aspect-ratio: 1;
  padding: 0;
  border-radius: 50%;
  background-image: radial-gradient(circle at 33% 28%, #fffe 0 8%, #fff3 20%, #0000 55%, #0004);
}
.swatch[aria-pressed="true"] { box-shadow: 0 0 0 2px var(--card), 0 0 0 4px var(--foreground); }

@media (max-width: 480px) {
  .swatches { grid-template-columns: repeat(6, 36px); justify-content: space-between; }
}
