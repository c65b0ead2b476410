// Says where each of a trade's blocks comes from and goes to.
import ../../share/block { Piece }
import ../../share/layout { Spot, spot_name }
import ../../share/trade { Trade }
import ./block_art { BlockArt }

pub view TradeSummary(trade: Trade, is_from_basket: Bool) {
  <ul class="trade">
    <Passage piece={trade.got} from={trade.other} to={trade.own}/>
    <Passage
      piece={trade.given}
      from={if is_from_basket { none } else { some(trade.own) }}
      to={trade.other}
    />
  </ul>
}

// `from` is none for the basket.
view Passage(piece: Piece, from: Spot?, to: Spot) {
  live source = from.map(spot_name) else "the basket"

  <li class="block-line">
    <BlockArt design={piece.block.design} turn={piece.turn}/>
    <span>
      <strong>"{piece.block.design.name}, {piece.turn.label}"</strong>
      " "
      <small>"from {@source}"</small>
      " "
      <small>"to {spot_name(to)}"</small>
    </span>
  </li>
}
