<svg xmlns="http://www.w3.org/2000/svg" viewBox="0 0 32 32">
  <rect width="32" height="32" rx="8" fill="#3d6b35"/>
  <path d="M10 8v16M22 8v16M6 13h20M6 19h20" stroke="#fff" stroke-width="2.5" stroke-linecap="round"/>
</svg>
