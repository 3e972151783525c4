<svg xmlns="http://www.w3.org/2000/svg" viewBox="0 0 100 100" fill="none" stroke="#22313f" stroke-width="1.6" stroke-linejoin="round" stroke-linecap="round">
  <path d="M40 39L48 28L57 40ZM68 44L73 40L74 46ZM42 62L50 71L53 61ZM62 58L69 66L72 55Z" fill="#d9603b"/>
  <path d="M6 51C16 40 32 37 48 38C62 40 72 45 80 47L94 37C91 46 91 55 94 64L80 54C68 58 56 64 38 64C24 63 12 58 6 51Z" fill="#5d8378"/>
  <path d="M13 55C30 52 55 54 79 52C66 58 55 63 38 63C28 62 19 60 13 55Z" fill="#f07c4a" stroke="none"/>
  <path d="M25 43C28 48 28 54 25 59M7 51L15 53" fill="none"/>
  <circle cx="35" cy="45" r="1.3" fill="#ffd9c9" stroke="none"/>
  <circle cx="42" cy="49" r="1.3" fill="#ffd9c9" stroke="none"/>
  <circle cx="47" cy="43" r="1.3" fill="#ffd9c9" stroke="none"/>
  <circle cx="54" cy="48" r="1.3" fill="#ffd9c9" stroke="none"/>
  <circle cx="61" cy="46" r="1.3" fill="#ffd9c9" stroke="none"/>
  <circle cx="68" cy="49" r="1.3" fill="#ffd9c9" stroke="none"/>
  <circle cx="17" cy="47" r="2.4" fill="#fff"/>
  <circle cx="17" cy="47" r="1.3" fill="#22313f" stroke="none"/>
</svg>
