<svg xmlns="http://www.w3.org/2000/svg" viewBox="0 0 9 9">
  <path fill="#e8b84f" d="M0 0h9v9H0z"/>
  <path fill="#0d0b1c" d="M3 3h3v3H3zM1 1h1v1H1zM4 1h1v1H4zM7 1h1v1H7zM1 4h1v1H1zM7 4h1v1H7zM1 7h1v1H1zM4 7h1v1H4zM7 7h1v1H7z"/>
</svg>
