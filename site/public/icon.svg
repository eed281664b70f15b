<svg xmlns="http://www.w3.org/2000/svg" viewBox="-19 -23 38 38">
  <rect x="-19" y="-23" width="38" height="38" rx="5" fill="#1f3557"/>
  <path fill="#e07b2a" d="M-8-7C-19 2-10 11 0 11S19 2 8-7l2-3h-20Z"/>
  <path fill="#f7efdc" d="M-11-7q-3-8 4-8q3-7 9-3q8-1 7 5q5 2 2 7v6q-3 3-4-4q-3-2-4 5q-3 4-5-5q-3-1-4 2q-4 2-5-5Z"/>
</svg>
