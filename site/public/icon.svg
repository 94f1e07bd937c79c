<svg xmlns="http://www.w3.org/2000/svg" viewBox="0 0 32 32">
  <path d="M2 3h8v22a4 4 0 0 1-8 0z" fill="#1a46b8"/>
  <path d="M12 9h8v16a4 4 0 0 1-8 0z" fill="#4b8fe0"/>
  <path d="M22 15h8v10a4 4 0 0 1-8 0z" fill="#a3cdf2"/>
</svg>
