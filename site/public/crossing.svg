<svg xmlns="http://www.w3.org/2000/svg" viewBox="0 0 560 260">
  <defs>
    <g id="palm" fill="#3f6b4f">
      <path d="M-3 0Q-6-50 2-98h4Q1-50 4 0z" fill="#7a5a3a"/>
      <path d="M4-98q-26-16-46 8q22-12 46-6q-26 2-34 30q14-22 34-28q20 6 32 28q-6-28-32-30q24-6 46 6q-20-24-46-8q10-18 28-20q-22-4-28 16q-8-20-30-16q20 2 30 20z"/>
    </g>
  </defs>
  <!-- The sky and the fields -->
  <rect width="560" height="260" fill="#f8e3bb"/>
  <circle cx="400" cy="104" r="52" fill="#f3b659"/>
  <rect y="150" width="560" height="30" fill="#8fa763"/>
  <rect y="176" width="560" height="84" fill="#dfbc85"/>
  <use href="#palm" transform="translate(52 182) scale(1.2)"/>
  <use href="#palm" transform="translate(490 166) scale(.75)"/>
  <use href="#palm" transform="translate(528 170) scale(.55)"/>
  <!-- The line -->
  <path d="M366 150h20l104 110H270z" fill="#b9a184"/>
  <path d="M360 160h32M350 172h54M338 187h80M322 205h114M304 226h152M284 250h194" stroke="#6b4f35" stroke-width="5"/>
  <path d="M372 150l-68 112M380 150l76 112" stroke="#2b3a4d" stroke-width="4"/>
  <!-- The hut -->
  <rect x="78" y="116" width="116" height="96" fill="#fff6e4"/>
  <rect x="78" y="192" width="116" height="20" fill="#c98f5a"/>
  <rect x="68" y="106" width="136" height="12" rx="2" fill="#1f4468"/>
  <path d="M94 212v-56a17 17 0 0 1 34 0v56z" fill="#1f4468"/>
  <rect x="146" y="140" width="32" height="30" fill="#f3b659" stroke="#1f4468" stroke-width="4"/>
  <path d="M162 140v30M186 106V58" stroke="#1f4468" stroke-width="3"/>
  <path d="M187 60q10-5 18 0t18 0v22q-10 5-18 0t-18 0z" fill="#2f8f5b"/>
  <!-- The barrier -->
  <path d="M216 206l290-14" stroke="#fff" stroke-width="10" stroke-linecap="round"/>
  <path d="M216 206l290-14" stroke="#c8362f" stroke-width="10" stroke-dasharray="26.4"/>
  <rect x="230" y="166" width="14" height="76" rx="3" fill="#2b3a4d"/>
  <circle cx="237" cy="160" r="13" fill="#e2483d" stroke="#2b3a4d" stroke-width="5"/>
</svg>
