// What's beside the quilt while a member looks for a trade for one of their places.
import calls
import icons { Icon }
import widgets/toasts
import ../../share/block { Block, Piece, Turn }
import ../../share/layout { Offer, Spot, spot_title }
import ../../share/trade { Trade, returns, terms_of, turns_to_get }
import ../../src/quilts { Quilt, Row }
import ../../src/trades
import ./block_art { BlockArt }
import ./permissions { arranged_row }
import ./previewing { previewer }
import ./trade_summary { TradeSummary }
import ./turn_buttons { OfferList, TurnButton }

// A block that a trade could bring, where and how it lies now, and the turns that it could have.
data Prospect { spot: Spot, row: Row, turn: Turn, offer: Offer }

fn prospects_for(quilt: Quilt, basket: [Block], own: Spot) -> List<Prospect> {
  quilt.layout.grid.spots().filter_map(spot => {
    (row, piece) = (try arranged_row(quilt, spot), try quilt.layout.pieces.get(spot))
    turns = turns_to_get(quilt.layout, basket, own, spot)
    if turns.is_empty() { return none }
    Prospect { spot, row, turn: piece.turn, offer: Offer { block: piece.block, turns } }
  })
}

fn whose(row: Row) -> Text {
  if row.is_mine { "your row" } else { "{row.arranger else "nobody"}'s row" }
}

// The way in to a place's trades. If it's stuck, this also says whether there are any.
pub view TradeLead(quilt: Quilt, own: Spot, basket: List<Block>, on.find) {
  live is_stuck = match quilt.layout.pieces.get(own) {
    some(piece) => not quilt.layout.fits(own, piece.edges())
    none => basket.all(block => quilt.layout.fitting_turns(own, block).is_empty())
  }

  live count = if @is_stuck { some(prospects_for(quilt, basket, own).size) } else { none }

  <div class="trade-lead">
    match @count {
      some(0) => <p class="muted">"There are no trades for this place."</p>
      some(found) => <p>"{found.with_noun("block", "blocks")} could come here by a trade."</p>
      none => {}
    }
    if @count != 0 {
      <button class.primary={@is_stuck} on.click={on.find()}>
        <Icon name={icons.arrow_left_right}/>"Find a trade"
      </button>
    }
  </div>
}

// `on.traded` has the member's place, once its trade has been made or asked for.
pub view TradePicker(
  quilt: Quilt,
  own: Spot,
  basket: List<Block>,
  previews: previewer,
  on.traded: Spot,
  on.cancel,
) {
  var wanted_id: Text? = none
  var wanted_turn = Turn.as_made

  live prospects = prospects_for(quilt, basket, own)
  live wanted = @prospects.first_where(it => @wanted_id == it.offer.block.id)

  task end_choice {
    run while @wanted is none

    @wanted_id = none
  }

  fn want(id: Text?, turn: Turn = :as_made) {
    @wanted_id = id
    @wanted_turn = turn
    previews.point_at_trade(none)
  }

  if previews.chosen_trade is some(trade) and arranged_row(quilt, trade.other) is some(row) {
    <Commit
      quilt={quilt}
      trade={trade}
      row={row}
      on.traded={await on.traded(value)}
      on.back={previews.choose_trade(none)}
    />
  } else if @wanted is some(Prospect { spot: other, row, offer, .. }) {
    turn = if offer.turns.has(@wanted_turn) { @wanted_turn } else { offer.turns[0] }
    got = Piece { block: offer.block, turn }
    <h3 tabindex="-1" autofocus>"How would {offer.block.design.name} lie here?"</h3>
    <div class="turns">
      for choice in offer.turns {
        <TurnButton
          piece={Piece { block: offer.block, turn: choice }}
          aria-label="Get it {choice.label}"
          aria-pressed={choice == turn}
          on.point={}
          on.choose={want(offer.block.id, choice)}
        />
      }
    </div>
    <div class="row">
      <button class="ghost" on.click={want(none)}>"Choose another block"</button>
    </div>
    <h3>"What goes to {whose(row)} in return?"</h3>
    <OfferList
      class="returns"
      offers={returns(quilt.layout, basket, own, other, got)}
      may_place={true}
      on.point={previews.point_at_trade(value.map(given => Trade { own, got, other, given }))}
      on.place={previews.choose_trade(Trade { own, got, other, given: value })}
    />
  } else {
    <header>
      <h3 tabindex="-1" autofocus>
        if @prospects.is_empty() {
          "There are no trades for this place."
        } else {
          "Which block would you like?"
        }
      </h3>
      <button class="ghost" on.click={on.cancel()}>"Cancel"</button>
    </header>
    <ul class="prospects" tabindex="-1">
      for prospect in @prospects key prospect.offer.block.id {
        <li>
          <ProspectButton prospect={prospect} on.click={want(prospect.offer.block.id)}/>
        </li>
      }
    </ul>
  }
}

view ProspectButton(prospect: Prospect, ...button) {
  live design = prospect.offer.block.design

  <button class="plain block-line" ...>
    <BlockArt design={@design} turn={prospect.turn}/>
    <span>
      <strong>{@design.name}</strong> " "
      <small>"{spot_title(prospect.spot)}, in {whose(prospect.row)}"</small>
    </span>
  </button>
}

view Commit(quilt: Quilt, trade: Trade, row: Row, on.traded: Spot, on.back) {
  live decision = calls.deciding_on(row)

  fn commit() {
    terms = terms_of(quilt.layout, trade) else return
    news: Text = if row.is_mine {
      "The trade is made."
    } else {
      "You've asked {row.arranger else ""}."
    }

    await Server.trades.propose(quilt.id, terms, @decision.seen)
    toasts.show(news)
    await on.traded(terms.own)
  }

  <h3 tabindex="-1" autofocus>"A trade with {whose(row)}"</h3>
  <TradeSummary trade={trade} is_from_basket={not quilt.layout.pieces.has(trade.own)}/>
  if not row.is_mine {
    <p class="muted">
      "Nothing moves until it's accepted. This replaces any request that you have for this place."
    </p>
  }
  <div class="row">
    <button class="primary" on.click={await commit()}>
      if row.is_mine { "Make the trade" } else { "Ask {row.arranger else ""}" }
    </button>
    <button class="ghost" on.click={on.back()}>"Back"</button>
  </div>
}
