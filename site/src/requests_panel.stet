// The requests to trade that members have sent each other on a quilt.
import calls
import ../../src/trades { ListedRequest }
import ./previewing { previewer }
import ./trade_summary { TradeSummary }
import ./wall { scroll_to_place }

pub view RequestList(quilt_id: Text, requests: List<ListedRequest>, previews: previewer) {
  if not requests.is_empty() {
    <section>
      <h2>"Requests to trade"</h2>
      <ul class="requests" tabindex="-1">
        // A row goes by its place, so that it notices when its request is replaced.
        for listed in requests.sorted_by(it => not it.may_answer)
            key (listed.trade.own.row, listed.trade.own.column) {
          <RequestRow quilt_id={quilt_id} listed={listed} previews={previews}/>
        }
      </ul>
    </section>
  }
}

view RequestRow(quilt_id: Text, listed: ListedRequest, previews: previewer) {
  live decision = calls.deciding_on(listed.request)
  live is_previewed = previews.request_id == listed.request.id

  fn toggle_preview() {
    if @is_previewed { return previews.show_request(none) }
    previews.show_request(listed.request.id)
    scroll_to_place(listed.trade.other)
  }

  <li>
    <h3>"{listed.asker} asks {listed.asked}"</h3>
    <TradeSummary trade={listed.trade} is_from_basket={listed.request.terms.own_was is none}/>
    if listed.hold is some(reason) {
      <p class="hold"><span class="badge warning">"On hold"</span>" {reason}"</p>
    }
    <div class="row">
      if listed.hold is none {
        <button class="small" on.click={toggle_preview()}>
          if @is_previewed { "End preview" } else { "Preview" }
        </button>
      }
      if listed.may_answer {
        <button
          class="small primary"
          disabled={listed.hold is not none}
          on.click={await Server.trades.accept(quilt_id, @decision.seen)}
        >
          "Accept"
        </button>
        <button class="small" on.click={await Server.trades.decline(quilt_id, @decision.seen)}>
          "Decline"
        </button>
      }
      if listed.may_withdraw {
        <button
          class="small ghost"
          on.click={await Server.trades.withdraw(quilt_id, @decision.seen)}
        >
          "Withdraw"
        </button>
      }
    </div>
  </li>
}
