/* Room is kept for a question, so that one doesn't open below the bottom of the window. */
.quiz { align-content: start; min-height: 15.5rem; outline: none; }
.buttons { display: grid; grid-template-columns: repeat(3, 1fr); gap: 0.5rem; }
.buttons button { padding-inline: 0.3rem; }
/* The longest verdict takes five lines. If the page's end moved, a phone's buttons would too. */
[role="status"] { min-height: 5.9rem; color: #e8e2d8; }
.practice, .guess { display: block; color: var(--brass); font-weight: 500; }

.candidate { justify-content: start; gap: 0.5rem; padding-inline: 0.5rem; opacity: 1; }
.candidate.first { box-shadow: inset 0 0 0 2px #7cc576; }
.candidate small { margin-left: auto; font-variant-numeric: tabular-nums; }

/* The shader outlines the two grains in the same colors. */
.letter-a { background: #ffd34d; }
.letter-b { background: #5fe3ff; }
.letter-a, .letter-b { display: grid; place-items: center; width: 1.3rem; height: 1.3rem; border-radius: 50%; color: black; font-weight: 700; }

/* The lens leaves room for a letter that's 8% of the eyepiece across (quiz/framing.stet). */
.pin { position: absolute; width: min(1.8rem, 8%); height: min(1.8rem, 8%); min-height: 0; padding: 0; translate: -50% -50%; box-shadow: 0 0 0 2px #000a; }
