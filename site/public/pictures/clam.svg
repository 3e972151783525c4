<svg xmlns="http://www.w3.org/2000/svg" viewBox="0 0 100 100" fill="none" stroke="#22313f" stroke-width="1.6" stroke-linejoin="round" stroke-linecap="round">
  <path d="M70 46C78 42 82 36 83 29L91 32C90 42 85 52 76 58Z" fill="#b08a64"/>
  <path d="M42 28C54 28 78 42 79 58C79 72 60 77 44 77C26 77 11 70 12 57C13 44 30 28 42 28Z" fill="#efe4d0"/>
  <path d="M31 36C33 44 50 45 55 34M22 44C24 58 60 58 66 41M15 53C18 71 70 71 75 50" fill="none" stroke="#a8906f" stroke-width="1.6"/>
</svg>
