<svg xmlns="http://www.w3.org/2000/svg" viewBox="0 0 100 100" fill="none" stroke="#22313f" stroke-width="1.6" stroke-linejoin="round" stroke-linecap="round">
  <path d="M22 78C36 62 50 44 74 24" fill="none" stroke="#6b4a32" stroke-width="2.6"/>
  <path d="M58 38C52 28 56 18 63 14C68 22 66 32 58 38ZM64 33C72 30 82 33 86 40C78 44 68 41 64 33ZM42 54C32 52 26 44 26 36C36 37 42 44 42 54Z" fill="#7db257"/>
  <circle cx="44" cy="70" r="10" fill="#46589c"/>
  <circle cx="62" cy="55" r="10" fill="#5a6fb8"/>
  <circle cx="64" cy="75" r="8" fill="#46589c"/>
  <circle cx="41" cy="66" r="2" fill="#dbe3ff" stroke="none"/>
  <circle cx="59" cy="51" r="2" fill="#dbe3ff" stroke="none"/>
  <circle cx="62" cy="72" r="1.6" fill="#dbe3ff" stroke="none"/>
</svg>
