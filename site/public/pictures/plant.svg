<svg xmlns="http://www.w3.org/2000/svg" viewBox="0 0 100 100" fill="none" stroke="#22313f" stroke-width="1.6" stroke-linejoin="round" stroke-linecap="round">
  <path d="M50 80C50 64 48 48 50 32M48 80C44 66 36 56 29 45M53 80C58 68 66 60 72 50" fill="none" stroke="#4b7d3a" stroke-width="2.4"/>
  <path d="M48 81C36 82 24 76 20 66C32 64 44 70 48 81ZM52 81C64 83 76 78 81 69C68 66 56 71 52 81Z" fill="#7db257"/>
  <circle cx="50.0" cy="18.6" r="5.120000000000001" fill="#c86bc0"/>
  <circle cx="57.0" cy="23.7" r="5.120000000000001" fill="#c86bc0"/>
  <circle cx="54.3" cy="32.0" r="5.120000000000001" fill="#c86bc0"/>
  <circle cx="45.7" cy="32.0" r="5.120000000000001" fill="#c86bc0"/>
  <circle cx="43.0" cy="23.7" r="5.120000000000001" fill="#c86bc0"/>
  <circle cx="50" cy="26" r="3.5200000000000005" fill="#ffe07a" stroke="none"/>
  <circle cx="27.0" cy="36.2" r="4.0" fill="#c86bc0"/>
  <circle cx="32.5" cy="40.2" r="4.0" fill="#c86bc0"/>
  <circle cx="30.4" cy="46.7" r="4.0" fill="#c86bc0"/>
  <circle cx="23.6" cy="46.7" r="4.0" fill="#c86bc0"/>
  <circle cx="21.5" cy="40.2" r="4.0" fill="#c86bc0"/>
  <circle cx="27" cy="42" r="2.75" fill="#ffe07a" stroke="none"/>
  <circle cx="73.0" cy="39.2" r="4.0" fill="#c86bc0"/>
  <circle cx="78.5" cy="43.2" r="4.0" fill="#c86bc0"/>
  <circle cx="76.4" cy="49.7" r="4.0" fill="#c86bc0"/>
  <circle cx="69.6" cy="49.7" r="4.0" fill="#c86bc0"/>
  <circle cx="67.5" cy="43.2" r="4.0" fill="#c86bc0"/>
  <circle cx="73" cy="45" r="2.75" fill="#ffe07a" stroke="none"/>
</svg>
