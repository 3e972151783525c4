<svg xmlns="http://www.w3.org/2000/svg" viewBox="0 0 100 100" fill="none" stroke="#22313f" stroke-width="1.6" stroke-linejoin="round" stroke-linecap="round">
  <path d="M32 56L36 66L34 78H41L41 65L41 56ZM54 56L53 78H60L61 56Z" fill="#8e99a3"/>
  <path d="M24 43C14 44 8 56 7 67C15 65 20 57 24 52Z" fill="#8e99a3"/>
  <path d="M22 45C28 38 42 41 52 39C58 37 62 33 66 29L68 19L75 27C79 28 81 31 83 33L94 37C94 41 88 43 80 43C77 50 73 55 68 59L68 75L72 78H63L60 60C50 61 42 57 35 56L27 66L27 75L30 78H22L21 64L23 56C21 52 21 48 22 45Z" fill="#c8cfd5"/>
  <path d="M26 43C34 40 44 43 53 40L60 37C61 47 44 51 26 46Z" fill="#8e99a3" stroke="none"/>
  <circle cx="78" cy="33" r="1.4" fill="#22313f" stroke="none"/>
  <circle cx="93" cy="37.5" r="1.8" fill="#22313f" stroke="none"/>
</svg>
