<svg xmlns="http://www.w3.org/2000/svg" viewBox="0 0 100 100" fill="none" stroke="#22313f" stroke-width="1.6" stroke-linejoin="round" stroke-linecap="round">
  <path d="M30 30C23 42 36 50 29 64" fill="none" stroke="#22313f" stroke-width="7"/>
  <path d="M30 30C23 42 36 50 29 64" fill="none" stroke="#6fae4e" stroke-width="4"/>
  <path d="M43 30C50 46 36 58 44 80" fill="none" stroke="#22313f" stroke-width="7"/>
  <path d="M43 30C50 46 36 58 44 80" fill="none" stroke="#4d9450" stroke-width="4"/>
  <path d="M57 30C50 42 64 54 56 72" fill="none" stroke="#22313f" stroke-width="7"/>
  <path d="M57 30C50 42 64 54 56 72" fill="none" stroke="#98bf48" stroke-width="4"/>
  <path d="M70 30C76 40 65 48 72 60" fill="none" stroke="#22313f" stroke-width="7"/>
  <path d="M70 30C76 40 65 48 72 60" fill="none" stroke="#4d9450" stroke-width="4"/>
  <path d="M18 20L48 17L82 20L80 33L62 35L46 32L32 35L20 32Z" fill="#fff"/>
  <circle cx="18" cy="54" r="3" fill="#98bf48"/>
  <circle cx="70" cy="74" r="3.5" fill="#6fae4e"/>
  <circle cx="29" cy="76" r="2.6" fill="#4d9450"/>
  <circle cx="83" cy="48" r="2.4" fill="#98bf48"/>
</svg>
