<svg xmlns="http://www.w3.org/2000/svg" viewBox="0 0 32 32">
  <rect width="32" height="32" rx="7" fill="#2d1227"/>
  <rect x="5" y="14" width="13" height="13" rx="3.5" fill="#45c4c0"/>
  <circle cx="20.5" cy="11.5" r="7" fill="#ffb347"/>
</svg>
