// Draws a block: a triangle of fabric on each edge, and the pattern's motif over the middle.
import icons { Icon }
import ../../share/block { Block, Design, Pattern, Turn }

pub view BlockArt(design: Design, turn: Turn = :as_made) {
  // The seams are judged on these same edges, so the picture can't disagree with its marks.
  live edges = design.edges.turned(turn)

  <svg class="block-art" viewBox="0 0 100 100" aria-hidden="true">
    <path class="top" d="M0 0H100L50 50Z" fill="url(#fabric-{@edges.top}) #e7e0d4"/>
    <path class="right" d="M100 0V100L50 50Z" fill="url(#fabric-{@edges.right}) #dcd4c6"/>
    <path class="bottom" d="M100 100H0L50 50Z" fill="url(#fabric-{@edges.bottom}) #e7e0d4"/>
    <path class="left" d="M0 100V0L50 50Z" fill="url(#fabric-{@edges.left}) #dcd4c6"/>
    if design.pattern.is_picture { <path class="patch" d="M17 17H83V83H17Z"/> }
    <path
      class="motif"
      d={outline(design.pattern)}
      transform="rotate({turn.quarters * 90} 50 50)"
      fill="url(#fabric-{design.center}) #b9ae9c"
    />
  </svg>
}

pub view Byline(block: Block) {
  <small>
    "by {block.maker} "
    if block.design.is_upright {
      <span class="upright"><Icon name={icons.arrow_up}/>"Upright"</span>
    }
  </small>
}

// Each of these stays clear of the block's edges.
table outline(pattern: Pattern) -> Literal {
  :hourglass => "M43 50a7 7 0 1 0 14 0a7 7 0 1 0-14 0Z"
  :window    => "M24 24H76V76H24Z"
  :diamond   => "M50 15L85 50L50 85L15 50Z"
  :star      => "M33 16L50 33L67 16V33H84L67 50L84 67H67V84L50 67L33 84V67H16L33 50L16 33H33Z"
  :pinwheel  => "M50 50V17H83ZM50 50H83V83ZM50 50V83H17ZM50 50H17V17Z"
  :flower    => "M50 31A14 14 0 1 1 69 50A14 14 0 1 1 50 69A14 14 0 1 1 31 50A14 14 0 1 1 50 31Z"
  :heart     => "M50 76L28 52A14 14 0 0 1 50 35A14 14 0 0 1 72 52Z"
  :house     => "M50 23L61 34V27H67V40L77 50H71V76H56V59H44V76H29V50H23Z"
  :tree      => "M50 22L64 40H58L70 54H62L75 68H54V78H46V68H25L38 54H30L42 40H36Z"
  :sailboat  => "M48 23V61H25ZM52 33V61H73ZM23 65H77L66 77H34Z"
}
