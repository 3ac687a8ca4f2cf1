.tools {
  display: grid;
  flex: none;
  grid-template: "arrows letters help" 7.2rem / auto minmax(0, 25rem) auto;
  place-content: center;
  align-items: center;
  gap: 0.5rem 1.5rem;
}

.letters { grid-area: letters; display: flex; justify-content: center }

.tools button { border-color: #474d80; background: var(--dusk); touch-action: manipulation }
.tools button:hover { background: #394076 }

.arrows { grid-area: arrows; display: grid; grid-template-areas: ". up ." "left down right"; gap: 4px }
.arrows > :nth-child(1) { grid-area: left }
.arrows > :nth-child(2) { grid-area: up }
.arrows > :nth-child(3) { grid-area: down }
.arrows > :nth-child(4) { grid-area: right }

@media (max-width: 40rem) {
  .tools { grid-template: "arrows help" 2.75rem "letters letters" 7.2rem / 1fr auto; column-gap: 0 }
  .arrows { display: flex }
}
