// Fills that any cloth on the page can refer to, so they're only drawn once.
pub view Textures() {
  <svg class="sr-only" aria-hidden="true">
    // The over and under of the threads.
    <pattern id="grain" width="4" height="4" patternUnits="userSpaceOnUse">
      <path d="M0 0h2v1h-2zM2 2h2v1h-2z" fill="#fff" opacity="0.13"/>
      <path d="M2 1h2v1h-2zM0 3h2v1h-2z" fill="#000" opacity="0.11"/>
    </pattern>
    // The light and shade of cloth that hangs.
    <linearGradient id="folds">
      <stop offset="0" stop-color="#0004"/>
      <stop offset="0.25" stop-color="#0000"/>
      <stop offset="0.55" stop-color="#0002"/>
      <stop offset="0.75" stop-color="#0000"/>
      <stop offset="1" stop-color="#0003"/>
    </linearGradient>
  </svg>
}
