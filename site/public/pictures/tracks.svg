<svg xmlns="http://www.w3.org/2000/svg" viewBox="0 0 100 100" fill="none" stroke="#22313f" stroke-width="1.6" stroke-linejoin="round" stroke-linecap="round">
  <path d="M50 48C60 48 63 57 69 63C76 72 68 81 59 78C54 76 46 76 41 78C32 81 24 72 31 63C37 57 40 48 50 48Z" fill="#6b7f90"/>
  <ellipse cx="25" cy="47" rx="6" ry="9" fill="#6b7f90" transform="rotate(-25 25 47)"/>
  <ellipse cx="40" cy="32" rx="6.5" ry="10" fill="#6b7f90" transform="rotate(-8 40 32)"/>
  <ellipse cx="60" cy="32" rx="6.5" ry="10" fill="#6b7f90" transform="rotate(8 60 32)"/>
  <ellipse cx="75" cy="47" rx="6" ry="9" fill="#6b7f90" transform="rotate(25 75 47)"/>
</svg>
