<svg xmlns="http://www.w3.org/2000/svg" viewBox="-16 -16 32 32">
  <g transform="rotate(-40)">
    <ellipse rx="16" ry="10" fill="#c62f2a"/>
    <path d="M-8 0H8M-5-3V3M0-3V3M5-3V3" stroke="#fff6e0" stroke-width="1.6" stroke-linecap="round"/>
  </g>
</svg>
