<svg xmlns="http://www.w3.org/2000/svg" viewBox="0 0 32 32">
  <circle cx="16" cy="16" r="14" fill="none" stroke="#5a7bb5" stroke-width="1.6" stroke-dasharray="2.4 3"/>
  <path d="M2.5 9.4A15 15 0 0 1 29.9 10.5L24 14l-3-3-4 2-5-2.5L8 14Z" fill="#c9703f"/>
</svg>
