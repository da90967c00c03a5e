<svg xmlns="http://www.w3.org/2000/svg" viewBox="0 0 32 32">
  <g transform="rotate(12 16 16)">
    <rect x="3" y="3" width="12" height="12" rx="3" fill="#7db467"/>
    <rect x="17" y="3" width="12" height="12" rx="3" fill="#a68bcb"/>
    <rect x="17" y="17" width="12" height="12" rx="3" fill="#e58a5c"/>
    <rect x="3" y="17" width="12" height="12" rx="3" fill="#ecc65a"/>
  </g>
</svg>
