<svg xmlns="http://www.w3.org/2000/svg" viewBox="0 0 32 32" fill="none" stroke-linecap="round" stroke-width="2.5">
  <rect width="32" height="32" rx="7" fill="#faf6ee"/>
  <path d="M4 23Q20 23 26 4" stroke="#26221d"/>
  <path d="M11 28 28 7" stroke="#d2541b"/>
</svg>
