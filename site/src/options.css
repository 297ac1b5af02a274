.options { display: flex; flex-wrap: wrap; align-items: end; gap: 12px 24px; }
.options p { margin: 0; font-size: 0.88rem; }
#remedy { margin-bottom: 4px; }
.options .verdict { flex: 1 1 260px; display: flex; align-items: center; min-height: 2.5rem; color: var(--muted-foreground); }
.slider { flex: 0 1 170px; }
.length { display: flex; align-items: end; gap: 16px; }
.length .slider { width: 170px; }
.offcuts { flex: none; font-size: 0.88rem; }

@media (max-width: 560px) {
  .slider { flex: 1 1 150px; }
  .length { flex: 1 1 100%; }
}
