// What the claims about the quilts that a member is sent mean.
part of quilts

// The page only draws the places that are in the layout's grid, so a wrong size would hide blocks.
spec fn is_true_to(db: State, quilt: Quilt) -> Bool {
  db.is_shown_by(quilt.id, quilt.layout)
    and db.saved_quilt(quilt.id) is some(saved)
    and quilt.layout.grid.rows == saved.plan.arrangers.size
    and quilt.layout.grid.columns == saved.plan.columns
}
