.help { width: min(36rem, 100vw - 1.5rem); border-color: #474d80; background: var(--night) }

h2 { outline: none; font: 700 1.4rem var(--font-heading) }
ol { display: grid; gap: 0.6rem; padding-left: 1.25rem }
strong, li::marker { color: var(--gold); font-weight: 700 }
