<svg xmlns="http://www.w3.org/2000/svg" viewBox="0 0 100 100" fill="none" stroke="#22313f" stroke-width="1.6" stroke-linejoin="round" stroke-linecap="round">
  <path d="M44 66L42 81H35M53 66L53 81H46" fill="none"/>
  <path d="M26 27C18 26 12 29 9 33L26 36Z" fill="#44556a"/>
  <path d="M24 28C28 19 41 20 44 31C56 34 68 46 74 56L92 70L84 75L66 65C52 71 36 66 30 53L26 46L28 44L24 40Z" fill="#2c3845"/>
  <path d="M42 42C44 54 58 60 72 60M52 46C56 52 61 55 66 56" fill="none" stroke="#71849a" stroke-width="1.3"/>
  <circle cx="32" cy="29" r="1.6" fill="#fff" stroke="none"/>
</svg>
