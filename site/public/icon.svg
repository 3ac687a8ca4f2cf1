<svg xmlns="http://www.w3.org/2000/svg" viewBox="0 0 32 32">
  <rect width="32" height="32" rx="6" fill="#171a33"/>
  <path d="M4 3h7v21H4z" fill="#e9a820"/>
  <path d="M21 8h7v21h-7z" fill="#b92f2c"/>
  <path d="M13 16h7" stroke="#fbf1da" stroke-width="16" stroke-dasharray="1 1.5"/>
</svg>
