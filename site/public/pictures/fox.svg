<svg xmlns="http://www.w3.org/2000/svg" viewBox="0 0 100 100" fill="none" stroke="#22313f" stroke-width="1.6" stroke-linejoin="round" stroke-linecap="round">
  <path d="M52 78C74 84 92 72 87 48C82 54 74 54 68 61C64 66 58 68 52 68Z" fill="#eef2f6"/>
  <path d="M31 46C26 56 30 66 31 75C28 76 28 80 31 80H60C70 72 64 52 51 44Z" fill="#fff"/>
  <path d="M23 32L22 15L34 23C37 22 41 22 44 23L56 15L55 32L59 39C53 47 45 49 39 53C33 49 25 47 19 39Z" fill="#fff"/>
  <path d="M25 20L31 25L26 28ZM53 20L47 25L52 28Z" fill="#c3ccd6" stroke="none"/>
  <path d="M39 62V79M48 64L47 79" fill="none"/>
  <circle cx="32" cy="36" r="1.8" fill="#22313f" stroke="none"/>
  <circle cx="46" cy="36" r="1.8" fill="#22313f" stroke="none"/>
  <circle cx="39" cy="47" r="2.2" fill="#22313f" stroke="none"/>
</svg>
