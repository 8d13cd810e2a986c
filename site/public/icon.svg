<svg xmlns="http://www.w3.org/2000/svg" viewBox="0 0 32 32" fill="#e0a230" stroke="#6b3d18">
  <path d="M16 31V12" stroke-width="2"/>
  <path d="M16 13q-6-6 0-12q6 6 0 12zM16 19q-9 0-9-9q9 0 9 9q0-9 9-9q0 9-9 9zM16 27q-9 0-9-9q9 0 9 9q0-9 9-9q0 9-9 9z"/>
</svg>
