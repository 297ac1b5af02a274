.shelf { display: grid; grid-template-columns: repeat(8, minmax(0, 1fr)); gap: 8px; }
.tile span { overflow: hidden; padding: 0 4px; text-overflow: ellipsis; white-space: nowrap; }

.repertoire { margin-top: 28px; outline: none; }
.repertoire h2 { margin: 0 0 10px; font-size: 1.15rem; }
.repertoire .alert { margin: 0 0 10px; }
.repertoire ul { display: grid; grid-template-columns: repeat(auto-fill, minmax(140px, 1fr)); gap: 10px; margin: 0; padding: 0; list-style: none; }
.repertoire li { position: relative; margin: 0; }
.repertoire .tile { width: 100%; }
.remove { position: absolute; top: 5px; right: 5px; border-radius: 50%; }

@media (max-width: 1200px) {
  .shelf .tile span { padding: 0; font-size: 0.76rem; }
}

@media (max-width: 640px) {
  .shelf { grid-template-columns: repeat(8, 21%); overflow-x: auto; }
}
