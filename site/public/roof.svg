<svg xmlns="http://www.w3.org/2000/svg" viewBox="0 0 440 28" preserveAspectRatio="none">
  <path d="M0 8Q18 18 30 4H410Q422 18 440 8Q436 23 420 24H20Q4 23 0 8Z" fill="#3b4266"/>
  <path d="M21 16H422" stroke="#20243d" stroke-width="14" stroke-dasharray="3 8"/>
  <path d="M17 23H428" stroke="#515a85" stroke-width="8" stroke-dasharray="0 11" stroke-linecap="round"/>
  <path d="M0 7Q18 15 29 1H411Q422 15 440 7Q424 19 408 9Q380 14 350 8Q310 14 270 8Q225 14 180 8Q135 14 95 8Q60 14 32 9Q16 19 0 7Z" fill="#c9d0ea"/>
</svg>
