<svg xmlns="http://www.w3.org/2000/svg" viewBox="0 0 100 100" fill="none" stroke="#22313f" stroke-width="1.6" stroke-linejoin="round" stroke-linecap="round">
  <path d="M33 50L29 63L33 68M40 48L38 63L42 69M47 47L46 62L50 67M54 48L53 60L56 64M61 51L59 59M21 42C14 36 12 28 16 21M19 46C10 44 7 38 7 32" fill="none"/>
  <path d="M68 72L56 78L66 79L62 85L74 77Z" fill="#e58f55"/>
  <path d="M18 47C20 30 42 22 60 27C80 33 88 56 75 77L66 72C71 60 66 50 54 48C44 46 36 50 28 54C22 56 18 52 18 47Z" fill="#f5b27c"/>
  <path d="M32 31L36 50M44 26L45 47M57 26L54 48M70 32L61 50M79 44L67 56M81 59L68 64" fill="none"/>
  <circle cx="26" cy="44" r="2.8" fill="#22313f" stroke="none"/>
</svg>
