<svg xmlns="http://www.w3.org/2000/svg" viewBox="0 0 32 32">
  <path d="M3 12h4M11 8l1-5M11 14l1 3M11 23l-2 6M15 20h6M24 23l2 6M26 17l3-4" fill="none" stroke="#f5288f" stroke-width="5.5" stroke-linecap="round"/>
</svg>
