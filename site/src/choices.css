.choices { margin: 6px 0 -8px; border: 0; font-size: 0.88rem; }
summary .badge { margin-inline-start: 8px; }
.choices p { margin: 0 0 8px; }
.set { display: flex; flex-wrap: wrap; align-items: center; justify-content: space-between; gap: 2px 8px; margin: 0 0 8px; }

.choices-verdict { display: flex; flex-wrap: wrap; align-items: center; gap: 6px 14px; }
.choices-verdict p { margin: 0; }

@media print {
  .choices-verdict button, .remembered { display: none; }
}
