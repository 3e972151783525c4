<svg xmlns="http://www.w3.org/2000/svg" viewBox="0 0 100 100" fill="none" stroke="#22313f" stroke-width="1.6" stroke-linejoin="round" stroke-linecap="round">
  <path d="M35 36C36 22 44 12 50 11C52 20 46 32 41 38Z" fill="#eef2f6"/>
  <path d="M30 36C27 24 30 13 35 9C39 17 38 28 36 37Z" fill="#fff"/>
  <path d="M35 9L37.500 17L31 15ZM50 11L50 19L44 15Z" fill="#22313f" stroke="none"/>
  <circle cx="78" cy="70" r="6" fill="#fff"/>
  <path d="M17 46C20 37 30 32 38 35C43 37 44 42 47 44C64 42 78 54 76 70C75 77 71 80 66 80H28C27 77 30 75 33 75C31 68 28 62 29 55C22 54 16 51 17 46Z" fill="#fff"/>
  <path d="M60 58C50 60 49 70 54 75C48 75 45 77 45 80" fill="none"/>
  <circle cx="29" cy="43" r="1.8" fill="#22313f" stroke="none"/>
  <circle cx="17.5" cy="47" r="1.4" fill="#22313f" stroke="none"/>
</svg>
