<svg xmlns="http://www.w3.org/2000/svg" viewBox="0 0 100 100" fill="none" stroke="#22313f" stroke-width="1.6" stroke-linejoin="round" stroke-linecap="round">
  <path d="M8 54C6 42 14 35 26 36C44 35 60 42 72 48C77 49 80 46 82 42C77 39 75 34 76 30C81 32 84 34 86 37C89 34 93 34 96 35C95 41 92 44 88 45C86 58 72 67 50 68C34 69 20 66 11 61C7 60 5 56 8 54Z" fill="#fff"/>
  <path d="M32 62C33 71 40 76 46 75C46 70 43 65 40 62" fill="#e3ecf2"/>
  <circle cx="22" cy="51" r="1.6" fill="#22313f" stroke="none"/>
  <path d="M8 57C12 59 16 58 19 56" fill="none"/>
</svg>
