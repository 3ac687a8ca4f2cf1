@import "stet/look";

@palette { color: #e9a820; gray: cool }

:root {
  --font-heading: "Iowan Old Style", "Palatino Linotype", Georgia, "DejaVu Serif", serif;
  --night: #171a33;
  --dusk: #282d55;
  --cotton: #fbf1da;
  --gold: #ffcb4d;
  --ink: #2a1a12;
}

.workshop {
  display: grid;
  grid-template-rows: auto minmax(0, 1fr);
  height: 100dvh;
  min-height: 38rem;
  background: var(--night);
  color: var(--cotton);
}

.workshop > header {
  display: flex;
  align-items: center;
  gap: 0.25rem;
  padding: 0.5rem 1.5rem calc(0.5rem + 6px);
  background: repeating-linear-gradient(90deg,
      #e9a820 0 28px, #111 0 32px, #b92f2c 0 60px, #ecd08b 0 64px,
      #1d7a4c 0 92px, #111 0 96px, #2659b0 0 124px, #ecd08b 0 128px)
    bottom / 100% 6px no-repeat, #101226;
}

h1 { margin: 0 auto 0 0; font-size: clamp(1rem, 4vw, 1.45rem) }

main {
  display: grid;
  grid-template: minmax(0, 1fr) / minmax(0, 1fr) clamp(19rem, 100vw - 44rem, 38vw);
}

.bench {
  display: flex;
  flex-direction: column;
  gap: 0.5rem;
  padding: 1rem 1.5rem;
  outline: none;
  background: radial-gradient(closest-side, var(--dusk), transparent);
}

.loom-room { flex: 1 1 0; min-height: 0 }

/* A tip may lie over another tool, and mustn't take the click that's meant for it. */
.tip { pointer-events: none }

@media (max-width: 56rem), (orientation: landscape) and (max-width: 62rem) and (max-height: 30rem) {
  .workshop { display: block; height: auto }
  .workshop > header { padding-inline: 0.75rem 0.25rem }
  main { display: block }
  .bench { height: calc(100svh - 4rem); min-height: 36rem; padding: 0.6rem 0.5rem }
  .bench.arriving { pointer-events: none }
}

/* On a phone that's held sideways, the advice and the tools go beside the loom. Several of the views'
   style sheets have this query too. */
@media (orientation: landscape) and (max-width: 62rem) and (max-height: 30rem) {
  .workshop > header { height: 2.5rem; padding-block: 0 6px }
  .workshop > header > button { height: 2rem; min-height: 0 }
  h1 { font-size: 1.05rem }

  .bench {
    display: grid;
    grid-template: "loom advice" minmax(0, 1fr) "loom tally" auto "loom tools" auto / minmax(0, 1fr) min(58%, 25rem);
    gap: 0.25rem 0.5rem;
    height: calc(100svh - 2.5rem);
    min-height: 0;
    padding: 0.25rem 0.5rem 0.4rem;
  }

  .loom-room { grid-area: loom }
}

@media (prefers-reduced-motion: reduce) {
  * { animation: none !important; transition: none !important }
}
