<svg xmlns="http://www.w3.org/2000/svg" viewBox="0 0 32 32">
  <path d="M21 12V6H10" fill="none" stroke="#f0443a" stroke-width="3.4" stroke-linecap="round" stroke-linejoin="round"/>
  <rect x="7" y="10.5" width="18" height="5" rx="2" fill="#f0443a"/>
  <rect x="1" y="13.5" width="30" height="14" rx="7" fill="#aab4c0"/>
  <rect x="1" y="18.5" width="30" height="4" rx="1" fill="#e3e9f0"/>
</svg>
