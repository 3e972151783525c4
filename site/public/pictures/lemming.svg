<svg xmlns="http://www.w3.org/2000/svg" viewBox="0 0 100 100" fill="none" stroke="#22313f" stroke-width="1.6" stroke-linejoin="round" stroke-linecap="round">
  <path d="M82 60L90 58M34 68L31 75H37M66 68L65 75H71" fill="none"/>
  <path d="M12 55C17 44 26 37 38 35C58 29 82 38 83 57C83 68 70 71 50 71C34 71 20 66 12 55Z" fill="#b9824e"/>
  <path d="M17 59C34 62 60 66 80 62C76 69 62 70 50 70C36 70 25 66 17 59Z" fill="#f0dcbb" stroke="none"/>
  <path d="M42 37C56 34 70 38 77 47" fill="none" stroke="#5a4030" stroke-width="3"/>
  <path d="M33 42C32 34 42 34 41 43" fill="#8d5d36"/>
  <circle cx="25" cy="50" r="2" fill="#22313f" stroke="none"/>
  <circle cx="12.5" cy="55" r="1.9" fill="#22313f" stroke="none"/>
  <path d="M17 57L9 63M19 58L15 66" fill="none" stroke="#22313f" stroke-width="0.9"/>
</svg>
