// Says when a quilt is ready or finished, and lets a coordinator finish it or reopen it.
import calls
import ../../src/planning
import ../../src/quilts { Quilt }

pub view Finishing(quilt: Quilt, is_coordinator: Bool) {
  if quilt.is_finished {
    <section tabindex="-1">
      <h2>"Ready to sew"</h2>
      <p class="muted">"This arrangement is final, so nothing in it can be moved."</p>
      if is_coordinator {
        <div class="row">
          <button on.click={await Server.planning.reopen(quilt.id)}>"Reopen"</button>
        </div>
      }
    </section>
  } else if quilt.layout.is_ready() {
    <section class="ready" tabindex="-1">
      <h2>"Every place is filled, with no clashes"</h2>
      if is_coordinator {
        <p>"When everyone is happy, finish it so that nothing moves while it's sewn."</p>
        <div class="row"><FinishButton quilt={quilt}/></div>
      } else {
        <p>"The coordinator can finish it when everyone is happy."</p>
      }
    </section>
  }
}

view FinishButton(quilt: Quilt) {
  live decision = calls.deciding_on(quilt.layout)

  <button class="primary" on.click={await Server.planning.finish(quilt.id, @decision.seen)}>
    "Finish the quilt"
  </button>
}
