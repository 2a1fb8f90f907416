<svg xmlns="http://www.w3.org/2000/svg" viewBox="0 0 32 32">
  <rect width="32" height="32" rx="4" fill="#f7eedb"/>
  <path d="M2 2h14v14z" fill="#bd2f27"/>
  <path d="M30 2v14h-14z" fill="#2454a6"/>
  <path d="M30 30h-14v-14z" fill="#e0a020"/>
  <path d="M2 30v-14h14z" fill="#1f7a4d"/>
</svg>
