.tools {
  display: grid;
  flex: none;
  grid-template: "arrows letters help" 7.2rem / auto minmax(0, 25rem) auto;
  place-content: center;
  align-items: center;
  gap: 0.5rem 1.5rem;
}

.letters { grid-area: letters; display: flex; justify-content: center }

:is(.arrows, .helps) button { border-color: #474d80; background: var(--dusk); touch-action: manipulation }
:is(.arrows, .helps) button:hover { background: #394076 }

.arrows { grid-area: arrows; display: grid; grid-template-areas: ". up ." "left down right"; gap: 4px }
.arrows > :nth-child(1) { grid-area: left }
.arrows > :nth-child(2) { grid-area: up }
.arrows > :nth-child(3) { grid-area: down }
.arrows > :nth-child(4) { grid-area: right }

.helps { grid-area: help; display: grid; gap: 4px; min-width: 7.25rem }
.helps button { height: 2.2rem; min-height: 0 }

.onward { grid-area: 1 / 1 / -1 / -1; display: flex; align-items: center; gap: 0.75rem; margin: auto }
.onward button { height: 3rem; font-size: min(1rem, 3.8vw); font-weight: 600 }

/* On a narrow screen the stand is out of sight, so a small robe shows the new panel going on. */
.glimpse { width: 6.4rem; height: 7rem; padding: 0.3rem; border-radius: 8px; background: #e8cda3 }
@media (width > 56rem) { .glimpse { display: none } }

@media (max-width: 40rem), (orientation: landscape) and (max-width: 62rem) and (max-height: 30rem) {
  .tools { grid-template: "arrows help" 2.75rem "letters letters" 7.2rem / 4fr 3fr; column-gap: 0.5rem }
  .arrows, .helps { display: flex; min-width: 0 }
  .helps { justify-content: end }

  /* Seven buttons share a row, so they give way on a small phone, and words go under their icons. */
  :is(.arrows, .helps) button { flex: 0 1 2.75rem; min-width: 0; height: 2.75rem; padding: 0 }
  .helps button { flex-basis: 3.5rem; flex-direction: column; gap: 2px; font-size: 0.75rem; line-height: 1 }
}

@media (orientation: landscape) and (max-width: 62rem) and (max-height: 30rem) {
  .tools { grid-area: tools; row-gap: 0.25rem }
  .onward button { font-size: min(1rem, 2.3vw) }
  .glimpse { display: block }
}
