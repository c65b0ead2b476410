/* A quilt. It's as large as fits in its parent's width and in --tallest, with a binding round it. */
.patchwork {
  display: grid;
  grid-template-columns: repeat(var(--columns), minmax(0, 1fr));
  box-sizing: content-box;
  width: min(100% - 2 * var(--binding), var(--tallest) * var(--columns) / var(--rows));
  border: var(--binding) solid #4a3c35;
  border-radius: 4px;
  background: var(--card);
  box-shadow: 0 3px 12px #0003;
  isolation: isolate;
  print-color-adjust: exact;
}
.place { position: relative; aspect-ratio: 1; outline: 1px dashed #9a8c7880; outline-offset: -.5px }
.place:has(.block-art) { outline: 0 }
.thumbnail {
  --tallest: 13rem;
  --binding: 4px;
  display: grid;
  place-items: center;
  height: 16rem;
  padding-inline: 1rem;
  background: var(--muted);
}

/* A clash is marked like a hazard, which shows up on any fabric and doesn't rely on color. A contrast
   theme would drop its stripes and its edge, though it leaves the fabrics as they are. */
.seam {
  position: absolute;
  z-index: 2;
  inset: 95% 6% -5%;
  border-radius: 1rem;
  background: repeating-linear-gradient(45deg, #e0141e 0 5px, #fff 5px 9px);
  box-shadow: 0 0 0 1.5px #fff, 0 0 0 3px #b00d15;
  pointer-events: none;
  forced-color-adjust: none;
}
.seam.beside { inset: 6% -5% 6% 95% }

/* The list of quilts */
.quilt-cards {
  display: grid;
  grid-template-columns: repeat(auto-fit, minmax(min(30rem, 100%), 1fr));
  gap: 1.5rem;
  padding: 0;
  list-style: none;
}
.quilt-cards > li {
  position: relative;
  display: grid;
  grid-template-columns: 1fr 1fr;
  align-items: center;
}
.quilt-cards > li:hover { border-color: var(--primary) }
.quilt-cards > li:only-child .thumbnail { --tallest: 24rem; height: 28rem }
.quilt-cards .stack { --gap: .6rem; min-width: 0; max-width: 26rem; padding: 1.25rem 1.5rem }
.quilt-cards h2 { font-family: var(--font-heading); font-size: 1.6rem; overflow-wrap: anywhere }
.quilt-cards h2 a { color: inherit; text-decoration: none }
.quilt-cards h2 a::after { content: ""; position: absolute; inset: 0 }
.quilt-cards progress { width: 100% }
.my-share { color: var(--primary-text); font-weight: 600 }
.how-it-works {
  display: grid;
  grid-template-columns: repeat(auto-fit, minmax(15rem, 1fr));
  gap: 1rem;
  padding: 0;
}
.how-it-works li {
  display: grid;
  gap: .5rem;
  align-content: start;
  margin: 0;
  counter-increment: step;
}
.how-it-works li::before {
  content: counter(step);
  font: 2.5rem/1 var(--font-heading);
  color: var(--primary-text);
}

@media (width < 40rem) {
  .quilt-cards > li { grid-template-columns: minmax(0, 1fr) }
  .quilt-cards > li:only-child .thumbnail { --tallest: 15rem; height: 18rem }
}

/* Planning a quilt */
.plan-fields {
  display: grid;
  grid-template-columns: repeat(auto-fit, minmax(min(20rem, 100%), 1fr));
  gap: 2.5rem;
}
.plan-fields .thumbnail { --tallest: 21rem; height: 24rem; border-radius: var(--radius) }
.plan-fields figcaption { margin-top: .5rem; text-align: center }
.stepper {
  display: grid;
  grid-template-columns: auto 3rem auto 1fr;
  gap: .3rem 0;
  align-items: center;
}
.stepper > span { grid-column: 1 / -1; font-weight: 500 }
.stepper output { text-align: center; font-size: 1.2rem; font-weight: 600 }
.arrangers label { display: grid; grid-template-columns: 4.5rem minmax(0, 1fr); align-items: center }
.arrangers select { grid-column: 2 }
.arrangers .link { justify-self: start }
