<svg xmlns="http://www.w3.org/2000/svg" viewBox="0 0 100 100" fill="none" stroke="#22313f" stroke-width="1.6" stroke-linejoin="round" stroke-linecap="round">
  <path d="M42 80V86M39 86H45M58 80V86M55 86H61" fill="none"/>
  <path d="M50 14C64 14 71 24 70 37C77 50 76 70 64 81H36C24 70 23 50 30 37C29 24 36 14 50 14Z" fill="#fff"/>
  <path d="M31 44C38 54 38 68 33 77M69 44C62 54 62 68 67 77" fill="none"/>
  <circle cx="42" cy="31" r="4.6" fill="#f7c838"/>
  <circle cx="58" cy="31" r="4.6" fill="#f7c838"/>
  <circle cx="42" cy="31" r="2" fill="#22313f" stroke="none"/>
  <circle cx="58" cy="31" r="2" fill="#22313f" stroke="none"/>
  <path d="M47.500 36H52.500L50 43Z" fill="#22313f" stroke="none"/>
  <path d="M43 52l2 2 2-2M53 52l2 2 2-2M48 60l2 2 2-2M42 67l2 2 2-2M54 67l2 2 2-2M29 56h3M68 56h3M30 64h3M67 64h3" fill="none" stroke="#55677a" stroke-width="1.3"/>
</svg>
