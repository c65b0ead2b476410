// Says how far along a quilt is.
import ../../src/quilts { Quilt }

pub view Standing(quilt: Quilt) {
  live clash_count = quilt.layout.clashes().size

  <p class="row standing">
    <span>"{quilt.layout.pieces.size} of {quilt.layout.grid.area()} placed"</span>
    if quilt.is_finished {
      <span class="badge success">"Finished"</span>
    } else if @clash_count > 0 {
      <span class="badge danger">{@clash_count.with_noun("clash", "clashes")}</span>
    } else if not quilt.layout.pieces.is_empty() {
      <span class="badge success">"No clashes"</span>
    }
  </p>
}
