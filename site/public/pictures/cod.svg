<svg xmlns="http://www.w3.org/2000/svg" viewBox="0 0 100 100" fill="none" stroke="#22313f" stroke-width="1.6" stroke-linejoin="round" stroke-linecap="round">
  <path d="M30 41L36 30L44 41ZM48 41L53 33L61 44ZM64 45L69 38L75 47ZM46 60L53 68L60 57ZM63 56L69 63L75 53Z" fill="#8b8a68"/>
  <path d="M7 51C16 40 34 38 50 41C62 43 72 46 80 48L94 39L90 50L94 62L80 53C68 56 56 61 38 62C24 62 13 58 7 51Z" fill="#c4c5a8"/>
  <path d="M13 55C30 56 55 55 78 52C66 56 55 60 38 61C28 61 19 59 13 55Z" fill="#f4f5ea" stroke="none"/>
  <path d="M26 44C29 48 29 54 26 58M12 56L11 61" fill="none"/>
  <path d="M32 52L42 50L40 57Z" fill="#8b8a68"/>
  <circle cx="18" cy="48" r="3" fill="#fff"/>
  <circle cx="18" cy="48" r="1.6" fill="#22313f" stroke="none"/>
</svg>
