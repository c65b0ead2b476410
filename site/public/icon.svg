<svg xmlns="http://www.w3.org/2000/svg" viewBox="0 0 32 32">
  <path d="M0 0H32L16 16Z" fill="#a63a3f"/>
  <path d="M32 0V32L16 16Z" fill="#e0a93b"/>
  <path d="M32 32H0L16 16Z" fill="#2f4b7c"/>
  <path d="M0 32V0L16 16Z" fill="#7f9c7a"/>
  <path d="M16 8L24 16L16 24L8 16Z" fill="#fbf5e9"/>
</svg>
