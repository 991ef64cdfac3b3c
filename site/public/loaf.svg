<svg xmlns="http://www.w3.org/2000/svg" viewBox="-24 -39 48 48" stroke-linecap="round">
  <path d="M-21-5C-24-38 24-38 21-5Q0 4-21-5Z" fill="#bd7533" stroke="#55300f" stroke-width="2"/>
  <path d="M-13-16Q-2-28 13-19M-8-9l3-5M0-9l2-7M8-9l1-5" fill="none" stroke="#fdeecb" stroke-width="3"/>
</svg>
