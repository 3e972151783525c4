<svg xmlns="http://www.w3.org/2000/svg" viewBox="0 0 100 100" fill="none" stroke="#22313f" stroke-width="1.6" stroke-linejoin="round" stroke-linecap="round">
  <path d="M44 80L36 86H52L52 80Z" fill="#22313f"/>
  <path d="M36 20L21 25L37 28Z" fill="#22313f"/>
  <path d="M35 22C37 12 52 12 54 23C55 32 62 40 65 52C68 64 67 74 73 83L56 81C42 82 34 72 34 56C34 46 39 39 40 32C37 30 34 26 35 22Z" fill="#2c3845"/>
  <path d="M40 35C46 40 49 50 50 60C51 70 55 76 58 81C42 83 34 72 34 56C34 47 38 41 40 35Z" fill="#fff"/>
  <circle cx="42" cy="21" r="1.4" fill="#fff" stroke="none"/>
  <path d="M28 25.500L38 26M56 64L63 62" fill="none" stroke="#fff" stroke-width="1.2"/>
</svg>
