<svg xmlns="http://www.w3.org/2000/svg" viewBox="-16 -16 32 32">
  <circle r="16" fill="#cb221b"/>
  <path d="M0-2Q8-8 0-13Q-8-8 0-2M2 0Q8 8 13 0Q8-8 2 0M0 2Q8 8 0 13Q-8 8 0 2M-2 0Q-8 8-13 0Q-8-8-2 0" fill="#fdf1d6"/>
</svg>
