.shelf { display: grid; grid-template-columns: repeat(8, minmax(0, 1fr)); gap: 8px; }
.tile span { overflow: hidden; padding: 0 4px; text-overflow: ellipsis; white-space: nowrap; }

@media (max-width: 640px) {
  .shelf { grid-template-columns: repeat(8, 84px); overflow-x: auto; }
}
