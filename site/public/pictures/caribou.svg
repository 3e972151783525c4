<svg xmlns="http://www.w3.org/2000/svg" viewBox="0 0 100 100" fill="none" stroke="#22313f" stroke-width="1.6" stroke-linejoin="round" stroke-linecap="round">
  <path d="M72 34C62 28 60 18 66 9M63 24L55 19M63 17L70 16M73 34C72 26 76 20 82 16M74 26L82 26M77 20L75 13" fill="none" stroke="#5a4030" stroke-width="2.6"/>
  <path d="M29 60L33 72L31 85H35L38 71L38 60ZM52 60L51 85H55L59 60Z" fill="#5f4937"/>
  <path d="M18 48C22 43 34 44 44 44C52 42 58 42 63 39C66 35 72 32 77 35L88 42C90 45 87 48 83 47L75 47C73 54 69 60 64 63L65 85H61L56 65C48 67 38 66 31 63L24 72L24 85H20L19 70L21 61C18 57 17 52 18 48Z" fill="#93755a"/>
  <path d="M63 39C66 38 72 42 75 47C74 55 70 63 64 66C62 58 56 52 55 43Z" fill="#f6efe2"/>
  <path d="M69 36L62 32L65 39M19 47L13 46L18 53" fill="#f6efe2"/>
  <circle cx="78" cy="39.5" r="1.3" fill="#22313f" stroke="none"/>
</svg>
