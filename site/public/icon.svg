<svg xmlns="http://www.w3.org/2000/svg" viewBox="0 0 32 32">
  <rect width="32" height="32" rx="7" fill="#101b30"/>
  <path d="M18 4 7 18h8l-1 10 11-14h-8z" fill="#fbbf3c"/>
</svg>
