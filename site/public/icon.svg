<svg xmlns="http://www.w3.org/2000/svg" viewBox="0 0 32 32" fill="none" stroke-linecap="round" stroke-linejoin="round">
  <rect width="32" height="32" rx="7" fill="#116b9e"/>
  <g transform="rotate(-14 16 16)" stroke-width="3">
    <path d="M16 23V7M16 19l-6-5V9M16 17l6-4V8" stroke="#ff8a6b"/>
    <path d="M7 24h18" stroke="#fff6de"/>
  </g>
</svg>
