<svg xmlns="http://www.w3.org/2000/svg" viewBox="0 0 32 32">
  <rect width="32" height="32" rx="7" fill="#1c1917"/>
  <path d="M4 10h6v12H4z" fill="#e6c66b"/>
  <path d="M10 10h6v12h-6z" fill="#96562a"/>
  <path d="M16 10h6v12h-6z" fill="#84439f"/>
  <path d="M22 10h6v12h-6z" fill="#2b62c9"/>
</svg>
