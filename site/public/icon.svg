<svg xmlns="http://www.w3.org/2000/svg" viewBox="0 0 32 32">
  <rect width="32" height="32" rx="7" fill="#4d2c1b"/>
  <circle cx="10" cy="10" r="4" fill="#7fc79c"/>
  <circle cx="22" cy="10" r="4" fill="#7fc79c"/>
  <path d="M10 17l5 9H5z" fill="#ffc53d"/>
  <circle cx="22" cy="22" r="5" fill="#f0443c"/>
</svg>
