// Suggests blocks and turns for a member's empty places. The search is only a best effort, and
// `with_suggestions` decides what's shown.
import random
import ../../share/block { Block, Piece }
import ../../share/layout { Clash, Layout, Spot }

pub data Suggestion { spot: Spot, piece: Piece }

// About how many times a search may try a block in a place, which keeps the page responsive.
const effort = 100_000
const most_attempts = 300

// Fills as many of `spots` as it can. Another seed usually gives another answer.
pub fn suggest(layout: Layout, spots: [Spot], basket: [Block], seed: Int) -> List<Suggestion> {
  var rng = random.new(seed), best = List<Suggestion>()
  attempts = (effort / max(spots.size * basket.size, 1)).clamp(1, most_attempts)
  for _ in 0..attempts {
    if best.size == min(spots.size, basket.size) { break }
    found = attempt(layout, spots, basket, edit rng)
    if found.size > best.size { best = found }
  }

  best
}

// Goes through the places in a random order, and gives each the first block that fits.
fn attempt(
  take layout: Layout,
  take spots: List<Spot>,
  take basket: List<Block>,
  edit rng: random.Rng,
) -> List<Suggestion> {
  rng.shuffle(edit spots)
  rng.shuffle(edit basket)
  var found = List<Suggestion>()
  for spot in spots {
    index =
      basket.find_where(block => not layout.fitting_turns(spot, block).is_empty()) else continue
    block = basket.remove(index)
    turns = layout.fitting_turns(spot, block)

    // A picture looks best the right way up, even if its maker doesn't insist.
    is_left_upright = block.design.pattern.is_picture and turns.has(:as_made)
    piece = Piece {
      block,
      turn: if is_left_upright { :as_made } else { turns[rng.below(turns.size)] },
    }

    layout.pieces[spot] = piece
    found.push(Suggestion { spot, piece })
  }

  found
}

// The quilt may have changed since the search, so this leaves out any that no longer suit it. The
// basket is a query of its own, so for a moment it may still have a block that the quilt has too.
pub fn with_suggestions(layout: Layout, basket: [Block], suggestions: [Suggestion]) -> Layout {
  claim every clash: Clash {
    if result.has_clash(clash) { layout.has_clash(clash) }
  }

  claim every spot, piece in layout.pieces { result.pieces.get(spot) == piece }
  claim if layout.has_no_block_twice() { result.has_no_block_twice() }
  claim every spot, piece in result.pieces {
    layout.pieces.has(spot)
      or (layout.grid.has(spot)
        and basket.has(piece.block)
        and piece.block.design.may_take(piece.turn))
  }

  var shown = copy layout
  for suggestion in suggestions {
    Suggestion { spot, piece } = suggestion
    is_unused = basket.has(piece.block) and not shown.has_block(piece.block.id)
    is_empty = layout.grid.has(spot) and not shown.pieces.has(spot)
    if is_unused and is_empty and shown.fitting_turns(spot, piece.block).has(piece.turn) {
      shown.pieces[spot] = piece
    }
  }

  shown
}
