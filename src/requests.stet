// Requests to trade: how they're saved, and what's true of them. trades.stet has the calls.
part of state

import ../share/steps { Pick }
import ../share/trade { Terms }

// Each asking gets a new id, so a late answer can't be taken for an answer to a later request.
pub data Request { id: Text, terms: Terms }

pub data SavedRequest { asker_id: Text, asked_id: Text, request: Request }

// A request is saved under its asker's place, so no place can have two.
type PlaceKey = (Text, Int, Int)

fn key_of(quilt_id: Str, spot: Spot) -> PlaceKey { (quilt_id, spot.row, spot.column) }

pub data RequestIndexes { block: store.Index<Text> }

pub RequestIndexes is store.Indexes<PlaceKey, SavedRequest> {
  fn add_keys(edit self, _key: PlaceKey, saved: SavedRequest) {
    @block.add(saved.request.terms.got.block_id)
    @block.add(saved.request.terms.given.block_id)
  }
}

// Whether this block is at this place, with this turn.
fn State.lies_at(self, quilt_id: Str, spot: Spot, block_id: Str, turn: Turn) -> Bool {
  @placements.get(block_id) is some(place) and place.lies_at(quilt_id, spot, turn)
}

// Whether nothing has happened that ends a request for good.
pub fn State.stands(self, quilt_id: Str, saved: SavedRequest) -> Bool {
  Terms { own, got, other, given, .. } = saved.request.terms
  @quilts.get(quilt_id) is some(quilt)
    and not quilt.is_finished
    and quilt.plan.grid().has(own)
    and quilt.plan.grid().has(other)
    and quilt.plan.gives_row(own.row, saved.asker_id)
    and quilt.plan.gives_row(other.row, saved.asked_id)
    and @blocks.has(got.block_id)
    and @blocks.has(given.block_id)
}

// ## Changing rows

pub fn State.put_request(edit self, quilt_id: Str, take saved: SavedRequest) {
  key = key_of(quilt_id, saved.request.terms.own)
  @requests.put(key, saved)
}

pub fn State.remove_request(edit self, quilt_id: Str, request: Request) {
  @requests.remove(key_of(quilt_id, request.terms.own))
}

// For once a quilt has been replanned, finished or deleted.
pub fn State.end_lapsed_requests(edit self, quilt_id: Str) {
  claim every key: PlaceKey {
    @requests.row(key)
      == if (old self).has_lapsed(quilt_id, key) { none } else { (old @requests).row(key) }
  }

  keys = @requests.keys_in(:under(quilt_id))
  for done, key in keys {
    invariant every it: PlaceKey {
      is_ended = keys[..done].has(it) and (old self).has_lapsed(quilt_id, it)
      @requests.row(it) == if is_ended { none } else { (old @requests).row(it) }
    }

    if @requests.get(key) is some(saved) and not @stands(quilt_id, saved) { @requests.remove(key) }
  }
}

// For once a block has been removed.
pub fn State.end_requests_for(edit self, block_id: Str) {
  claim every key: PlaceKey {
    was = (old @requests).row(key)
    is_ended = was is some(it)
      and (it.request.terms.got.block_id == block_id or it.request.terms.given.block_id == block_id)
    @requests.row(key) == if is_ended { none } else { was }
  }

  keys = @requests.all_with_key(it => it.block, block_id).keys()
  for done, key in keys {
    invariant every it: PlaceKey {
      @requests.row(it) == if keys[..done].has(it) { none } else { (old @requests).row(it) }
    }

    @requests.remove(key)
  }
}
