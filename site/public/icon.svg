<svg xmlns="http://www.w3.org/2000/svg" viewBox="-16 -16 32 32">
  <circle r="15" fill="#1b2b5a" stroke="#8a7fe0" stroke-width="1.5"/>
  <g fill="none" stroke="#e6f4ff" stroke-width="1.8" stroke-linecap="round">
    <path id="arms" d="M0-12V12M-3.5-9 0-6.5 3.5-9M-3.5 9 0 6.5 3.5 9"/>
    <use href="#arms" transform="rotate(60)"/>
    <use href="#arms" transform="rotate(120)"/>
  </g>
</svg>
