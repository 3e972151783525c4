<svg xmlns="http://www.w3.org/2000/svg" viewBox="0 0 100 100" fill="none" stroke="#22313f" stroke-width="1.6" stroke-linejoin="round" stroke-linecap="round">
  <path d="M46 24C32 16 18 24 12 44M54 24C68 16 82 24 88 44M40 42L31 47M40 50L32 57M60 42L69 47M60 50L68 57M50 78L42 90M50 78L58 90M50 78L47 91M50 78L53 91M22 28L18 23M32 22L30 16M78 28L82 23M68 22L70 16" fill="none"/>
  <path d="M46 62L48 79H52L54 62Z" fill="#ee8a63"/>
  <path d="M50 17C60 17 63 32 62 44C61 56 57 65 50 65C43 65 39 56 38 44C37 32 40 17 50 17Z" fill="#fbd0b4"/>
  <path d="M50 31C55 35 55 52 50 58C45 52 45 35 50 31Z" fill="#ee6f4a" stroke="none"/>
  <path d="M39 44H61M41 53H59" fill="none"/>
  <circle cx="50" cy="24" r="2.2" fill="#b3261e" stroke="none"/>
</svg>
