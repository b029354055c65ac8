<svg xmlns="http://www.w3.org/2000/svg" viewBox="0 0 32 32">
  <rect width="32" height="32" rx="7" fill="#2f5d50"/>
  <path d="M8 8H24A16 16 0 0 1 8 24Z" fill="none" stroke="#f2b338" stroke-width="2.5" stroke-linejoin="round"/>
</svg>
