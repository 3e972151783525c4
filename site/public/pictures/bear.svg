<svg xmlns="http://www.w3.org/2000/svg" viewBox="0 0 100 100" fill="none" stroke="#22313f" stroke-width="1.6" stroke-linejoin="round" stroke-linecap="round">
  <path d="M28 55L30 74H41C41 71 39 70 38 69L41 56ZM52 56L51 74H62C62 71 60 70 59 69L62 55Z" fill="#dfdccb"/>
  <path d="M12 48C12 34 24 28 36 29C46 30 52 32 60 31C66 31 72 35 78 35C84 35 87 39 89 41L95 44C96 47 93 50 89 50C82 52 76 51 71 54L73 69C76 70 78 72 77 75H65L59 59C50 62 40 62 32 58L23 66V70C26 71 27 73 26 75H14L13 60C12 56 12 52 12 48Z" fill="#fffcef"/>
  <path d="M75 36C73 31 80 30 80 35" fill="#fffcef"/>
  <circle cx="85" cy="42" r="1.4" fill="#22313f" stroke="none"/>
  <circle cx="94.3" cy="45" r="1.9" fill="#22313f" stroke="none"/>
</svg>
