<svg xmlns="http://www.w3.org/2000/svg" viewBox="0 0 100 100" fill="none" stroke="#22313f" stroke-width="1.6" stroke-linejoin="round" stroke-linecap="round">
  <g transform="rotate(14 50 50)">
  <path d="M32 50L1 50.5L32 54.500Z" fill="#fffbea" stroke-width="1.2"/>
  <g transform="translate(23 11) scale(.78)" stroke-width="2">
  <path d="M8 54C6 42 14 35 26 36C44 35 60 42 72 48C77 49 80 46 82 42C77 39 75 34 76 30C81 32 84 34 86 37C89 34 93 34 96 35C95 41 92 44 88 45C86 58 72 67 50 68C34 69 20 66 11 61C7 60 5 56 8 54Z" fill="#a3b2c0"/>
  <path d="M32 62C33 71 40 76 46 75C46 70 43 65 40 62" fill="#7d8fa0"/>
  <circle cx="21" cy="52" r="2" fill="#22313f" stroke="none"/>
  <circle cx="28" cy="42" r="1.9" fill="#55677a" stroke="none"/>
  <circle cx="37" cy="45" r="1.9" fill="#55677a" stroke="none"/>
  <circle cx="45" cy="42" r="1.9" fill="#55677a" stroke="none"/>
  <circle cx="52" cy="49" r="1.9" fill="#55677a" stroke="none"/>
  <circle cx="44" cy="52" r="1.9" fill="#55677a" stroke="none"/>
  <circle cx="61" cy="49" r="1.9" fill="#55677a" stroke="none"/>
  <circle cx="66" cy="56" r="1.9" fill="#55677a" stroke="none"/>
  <circle cx="57" cy="57" r="1.9" fill="#55677a" stroke="none"/>
  <circle cx="75" cy="54" r="1.9" fill="#55677a" stroke="none"/>
  </g>
  </g>
</svg>
