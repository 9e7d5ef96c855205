<svg xmlns="http://www.w3.org/2000/svg" viewBox="-16 -16 32 32">
  <circle r="16" fill="#b3202c"/>
  <path d="M0-10 10 0 0 10-8.7 5-8.7-5Z" fill="none" stroke="#fff" stroke-opacity=".55"/>
  <g fill="#fff">
    <circle cy="-10" r="2.7"/>
    <circle cx="10" r="2.7"/>
    <circle cy="10" r="2.7"/>
    <circle cx="-8.7" cy="5" r="2.7"/>
    <circle cx="-8.7" cy="-5" r="2.7"/>
  </g>
</svg>
