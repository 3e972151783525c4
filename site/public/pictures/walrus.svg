<svg xmlns="http://www.w3.org/2000/svg" viewBox="0 0 100 100" fill="none" stroke="#22313f" stroke-width="1.6" stroke-linejoin="round" stroke-linecap="round">
  <path d="M16 36C17 25 28 21 36 25C44 29 48 37 58 41C72 46 80 55 84 65L94 68C94 73 88 76 80 75H36C24 72 20 60 20 48Z" fill="#a9795c"/>
  <path d="M40 60C40 68 36 73 30 78H50C52 72 52 66 51 60" fill="#93654b"/>
  <path d="M15 46C14 56 16 64 19 69C19 60 19 53 20 47ZM24 47C23 57 25 66 29 71C28 62 28 54 29 47Z" fill="#fffbea"/>
  <path d="M11 42C11 35 18 34 22 36C27 34 34 37 33 43C32 49 25 49 22 46C18 49 11 48 11 42Z" fill="#d2ab8c"/>
  <circle cx="31" cy="31" r="1.7" fill="#22313f" stroke="none"/>
  <circle cx="16" cy="42" r="0.8" fill="#22313f" stroke="none"/>
  <circle cx="19" cy="40" r="0.8" fill="#22313f" stroke="none"/>
  <circle cx="26" cy="41" r="0.8" fill="#22313f" stroke="none"/>
  <circle cx="29" cy="43" r="0.8" fill="#22313f" stroke="none"/>
  <path d="M42 36C44 42 43 47 40 51M50 42C51 46 51 49 49 52" fill="none" stroke="#7b523c" stroke-width="1.3"/>
</svg>
