<svg xmlns="http://www.w3.org/2000/svg" viewBox="0 0 100 100" fill="none" stroke="#22313f" stroke-width="1.6" stroke-linejoin="round" stroke-linecap="round">
  <path d="M5 56C8 42 22 33 34 36C38 38 40 38 46 37C58 37 66 46 75 49C79 49 81 46 82 42C77 39 75 34 76 30C81 32 84 34 86 37C89 34 93 34 96 35C95 41 92 44 88 45C86 60 70 71 46 71C28 71 10 68 5 56Z" fill="#44556a"/>
  <path d="M5 56C7 53 10 50 14 48C18 54 19 61 17 66C11 64 7 61 5 56Z" fill="#fff"/>
  <path d="M14 48C25 42 33 48 37 58" fill="none" stroke="#c9d6e2" stroke-width="1.5"/>
  <path d="M46 65C47 73 54 78 60 77C60 72 57 67 54 64" fill="#44556a"/>
  <circle cx="42" cy="55" r="1.6" fill="#fff" stroke="none"/>
  <path d="M32 31C32 25 29 21 25 21M33 31C34 24 37 21 41 21" fill="none" stroke="#fff" stroke-width="2"/>
</svg>
