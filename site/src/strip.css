.strip { display: flex; align-items: center; height: var(--strip-height); margin: 14px 0; }
.strip span { flex: none; background-color: currentColor; }
.knot { height: 13px; clip-path: polygon(45% 0, 55% 0, 66% 32%, 78% 10%, 100% 38%, 100% 62%, 78% 90%, 66% 68%, 55% 100%, 45% 100%); }
.twist { height: 4px; }
.tie-off { height: 13px; clip-path: polygon(0 35%, 22% 10%, 42% 35%, 100% 19%, 100% 81%, 42% 65%, 22% 90%, 0 65%); }
.spare { height: 8px; border-radius: 0 8px 8px 0; opacity: 0.35; }
.bubble {
  display: grid;
  place-content: center;
  height: 100%;
  border-radius: 99px;
  background-image: linear-gradient(#fff2, #fffa 18%, #fff4 32%, #fff2 60%, #0003);
}
.bubble b { color: #1a1026; font-size: 0.8rem; }
.dark-latex .bubble b { color: white; text-shadow: 0 0 3px #000; }
.featured { position: relative; outline: 3px solid var(--foreground); outline-offset: 1px; }

@media (max-width: 560px) {
  .bubble b { display: none; }
}
