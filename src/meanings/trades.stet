// What the claims about trades and requests mean.
part of trades

spec fn moves_nothing(before: State, after: State) -> Bool {
  after.has_same_blocks(before) and (every id: Text { after.place_of(id) == before.place_of(id) })
}

// Both places have what the asker saw there, and a block from the basket is still in no quilt.
spec fn is_as_seen(db: State, quilt_id: Str, terms: Terms) -> Bool {
  Terms { own, got, other, given, own_was, other_was } = terms
  own != other and db.is_at(got.block_id, quilt_id, other, other_was) and match own_was {
    some(turn) => db.is_at(given.block_id, quilt_id, own, turn)
    none => db.place_of(given.block_id) is none
      and (every id: Text {
        not (db.place_of(id) is some(it) and it.quilt_id == quilt_id and it.spot == own)
      })
  }
}

// Both blocks were where the asker saw them, both are now as the terms say, and no other has moved.
spec fn is_traded(before: State, after: State, quilt_id: Str, terms: Terms) -> Bool {
  Terms { own, got, other, given, .. } = terms
  is_as_seen(before, quilt_id, terms)
    and after.place_of(got.block_id) == Placement { quilt_id, spot: own, turn: got.turn }
    and after.place_of(given.block_id) == Placement { quilt_id, spot: other, turn: given.turn }
    and after.has_same_blocks(before)
    and (every id: Text {
      id == got.block_id or id == given.block_id or after.place_of(id) == before.place_of(id)
    })
}

spec fn adds_no_clash(before: State, after: State) -> Bool {
  every quilt_id: Text {
    every clash: Clash {
      if before.has_no_shared_place() and after.has_clash(quilt_id, clash) {
        before.has_clash(quilt_id, clash)
      }
    }
  }
}

// The request was waiting for this user's answer, and has ended with one more note.
spec fn answers(
  before: State,
  after: State,
  user_id: Str,
  quilt_id: Str,
  request: Request,
) -> Bool {
  before.request_at(quilt_id, request.terms.own) is some(saved)
    and saved.request == request
    and saved.asked_id == user_id
    and before.stands(quilt_id, saved)
    and after.request_at(quilt_id, request.terms.own) is none
    and after.note_count(quilt_id) == before.note_count(quilt_id) + 1
}
