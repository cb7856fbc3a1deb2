<svg xmlns="http://www.w3.org/2000/svg" viewBox="0 0 32 32">
  <path d="M16 12Q5 8 8 1q6 1 8 8q2-7 8-8q3 7-8 11z" fill="#4f9c4a"/>
  <path d="M16 10c16 0 15 15 0 21c-15-6-16-21 0-21z" fill="#fbf0da" stroke="#4c1f4a"/>
  <path d="M4.5 18Q5 10 16 10t11.5 8q-11.5 4-23 0z" fill="#a9459a"/>
</svg>
