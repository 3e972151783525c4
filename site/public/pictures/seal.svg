<svg xmlns="http://www.w3.org/2000/svg" viewBox="0 0 100 100" fill="none" stroke="#22313f" stroke-width="1.6" stroke-linejoin="round" stroke-linecap="round">
  <path d="M14 42C14 33 20 28 27 28C35 28 38 36 45 41C55 46 68 48 78 54L88 43C91 47 91 52 88 57L95 60C93 65 86 66 80 64C70 72 52 74 38 72C24 70 18 60 18 50C12 49 9 45 14 42Z" fill="#8c9cab"/>
  <path d="M34 62C36 71 42 77 50 77C50 71 46 65 42 61" fill="#718292"/>
  <ellipse cx="40" cy="49" rx="3.4" ry="2.3" stroke="#e9f0f5" stroke-width="1.3"/>
  <ellipse cx="51" cy="53" rx="3.4" ry="2.3" stroke="#e9f0f5" stroke-width="1.3"/>
  <ellipse cx="61" cy="54" rx="3.4" ry="2.3" stroke="#e9f0f5" stroke-width="1.3"/>
  <ellipse cx="58" cy="63" rx="3.4" ry="2.3" stroke="#e9f0f5" stroke-width="1.3"/>
  <ellipse cx="69" cy="60" rx="3.4" ry="2.3" stroke="#e9f0f5" stroke-width="1.3"/>
  <ellipse cx="30" cy="55" rx="3.4" ry="2.3" stroke="#e9f0f5" stroke-width="1.3"/>
  <circle cx="23" cy="38" r="2.3" fill="#22313f" stroke="none"/>
  <circle cx="12.5" cy="43.5" r="1.8" fill="#22313f" stroke="none"/>
  <path d="M17 46L9 51M19 47L14 54" fill="none" stroke="#22313f" stroke-width="0.9"/>
</svg>
