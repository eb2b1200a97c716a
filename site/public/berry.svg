<svg xmlns="http://www.w3.org/2000/svg" viewBox="0 0 32 32">
  <path d="M16 31C10 29 4 21 4 14c0-5 5-7 12-7s12 2 12 7c0 7-6 15-12 17z" fill="#dc2f45"/>
  <path d="M15 1h2v4l7-1-3 4 4 3-6 0-3 4-3-4-6 0 4-3-3-4 7 1z" fill="#3d8b4f"/>
  <path d="M10 16v1M22 16v1M16 18v1M12 22v1M20 22v1M16 26v1" stroke="#ffe9a8" stroke-width="1.6" stroke-linecap="round"/>
</svg>
