<svg xmlns="http://www.w3.org/2000/svg" viewBox="0 0 100 100" fill="none" stroke="#22313f" stroke-width="1.6" stroke-linejoin="round" stroke-linecap="round">
  <path d="M50 66V44L42 34L43 24M42 34L33 29M50 46L59 35L57 24M59 35L68 29M40 68L32 54L21 49M32 54L30 42M61 68L69 54L80 49M69 54L71 42" fill="none" stroke="#22313f" stroke-width="6.4"/>
  <path d="M50 66V44L42 34L43 24M42 34L33 29M50 46L59 35L57 24M59 35L68 29M40 68L32 54L21 49M32 54L30 42M61 68L69 54L80 49M69 54L71 42" fill="none" stroke="#e2e9c4" stroke-width="3.4"/>
  <path d="M17 80C18 68 32 62 50 62C68 62 82 68 83 80Z" fill="#8f969c"/>
  <circle cx="36" cy="72" r="4" fill="#f09a3e" stroke="none"/>
  <circle cx="43" cy="75" r="2.4" fill="#f09a3e" stroke="none"/>
  <circle cx="64" cy="71" r="3" fill="#c9d66b" stroke="none"/>
</svg>
