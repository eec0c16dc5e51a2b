<svg xmlns="http://www.w3.org/2000/svg" viewBox="0 0 32 32">
  <rect width="32" height="32" rx="8" fill="#1f6b4f"/>
  <path d="M16 5c4.5 5.5 8 9.5 8 14a8 8 0 0 1-16 0c0-4.5 3.5-8.5 8-14z" fill="#fbf7ea"/>
  <path d="m12 19 3 3 5-6" fill="none" stroke="#1f6b4f" stroke-width="2.2" stroke-linecap="round" stroke-linejoin="round"/>
</svg>
