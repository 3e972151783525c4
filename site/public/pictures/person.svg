<svg xmlns="http://www.w3.org/2000/svg" viewBox="0 0 100 100" fill="none" stroke="#22313f" stroke-width="1.6" stroke-linejoin="round" stroke-linecap="round">
  <path d="M20 84C20 66 32 58 50 58C68 58 80 66 80 84C62 91 38 91 20 84Z" fill="#c8473d"/>
  <path d="M23 77C40 83 60 83 77 77" fill="none" stroke="#fff" stroke-width="2.6"/>
  <circle cx="50" cy="40" r="25" fill="#efe2cb"/>
  <circle cx="50" cy="41" r="15.5" fill="#c98f66"/>
  <path d="M35 38C36 22 64 22 65 38C58 36 53 33 50 30C47 33 42 36 35 38Z" fill="#22313f"/>
  <circle cx="44" cy="42" r="1.6" fill="#22313f" stroke="none"/>
  <circle cx="56" cy="42" r="1.6" fill="#22313f" stroke="none"/>
  <path d="M45 48C48 51 52 51 55 48" fill="none"/>
</svg>
