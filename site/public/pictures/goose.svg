<svg xmlns="http://www.w3.org/2000/svg" viewBox="0 0 100 100" fill="none" stroke="#22313f" stroke-width="1.6" stroke-linejoin="round" stroke-linecap="round">
  <path d="M46 70V84H39M56 70V84H49" fill="none" stroke="#d96b5b" stroke-width="2.4"/>
  <path d="M24 18L12 25L25 26Z" fill="#ee8672"/>
  <path d="M23 20C25 12 37 12 38 22C39 30 35 38 38 44C52 40 68 46 78 52L88 50C84 64 68 73 50 73C34 73 24 64 25 51C26 42 31 34 30 28C26 28 22 25 23 20Z" fill="#fff"/>
  <path d="M68 50L91 56L68 62Z" fill="#22313f"/>
  <path d="M42 52C52 46 64 48 72 52L70 62C58 66 46 62 42 52Z" fill="#eef2f6"/>
  <circle cx="30" cy="20" r="1.5" fill="#22313f" stroke="none"/>
</svg>
