// The first screen, which has the circle's quilts.
import icons { Icon }
import ../../src/account
import ../../src/people
import ../../src/quilts { Quilt }
import ../../src/trades
import ./frame { Shell }
import ./membership { is_waiting }
import ./patchwork { QuiltPicture }
import ./standing { Standing }

view QuiltsScreen() at "/" in Shell {
  live me = await Server.account.as_member()
  live all_quilts = await Server.quilts.list()
  live waiting = await Server.trades.waiting()

  <title>"Quilts"</title>
  <main class="flow">
    <header>
      <h1>"Our quilts"</h1>
      if @me.is_coordinator {
        <a class="button primary" href="/quilts/new"><Icon name={icons.plus}/>"Start a quilt"</a>
      }
    </header>
    if @me.is_coordinator { <NewcomersNotice/> }
    if @all_quilts.is_empty() { <HowItWorks/> }
    <ul class="quilt-cards">
      for quilt in @all_quilts {
        <QuiltCard quilt={quilt} trades_waiting={@waiting.get(quilt.id)}/>
      }
    </ul>
  </main>
}

view NewcomersNotice() {
  live everyone = Server.people.list()

  count = (@everyone else return).count(is_waiting)

  if count > 0 {
    <p class="alert primary">
      <a href="/people">"{count.with_noun("person is", "people are")} waiting to be let in"</a>
    </p>
  }
}

view HowItWorks() {
  <p class="muted">"There's no quilt yet. This is how one comes together."</p>
  <ol class="how-it-works">
    <li class="card">
      <h2>"Record your blocks"</h2>
      <p>"Choose the fabric along each edge, and say if the design has to stay upright."</p>
      <a href="/blocks/new">"Record a block"</a>
    </li>
    <li class="card">
      <h2>"Share out the rows"</h2>
      <p>"The coordinator starts a quilt, sets its size and gives each row to a member."</p>
    </li>
    <li class="card">
      <h2>"Arrange yours"</h2>
      <p>"Pick an empty place to see which blocks fit, so that no fabric meets itself."</p>
    </li>
  </ol>
}

view QuiltCard(quilt: Quilt, trades_waiting: Int?) {
  live my_rows = quilt.rows.filter(row => row.is_mine).map(row => "{row.number}")
  live arrangers = Set.of(quilt.rows.filter_map(row => row.arranger)).into_list()

  <li class="tile">
    <div class="thumbnail"><QuiltPicture layout={quilt.layout}/></div>
    <div class="stack">
      <h2><a href="/quilts/{quilt.id}">{quilt.name}</a></h2>
      <Standing quilt={quilt}/>
      if trades_waiting is some(count) {
        <p>
          <span class="badge primary trades-waiting">
            "{count.with_noun("trade", "trades")} waiting for you"
          </span>
        </p>
      }
      if not quilt.is_finished {
        <progress
          aria-label="Placed"
          value={quilt.layout.pieces.size}
          max={quilt.layout.grid.area()}
        ></progress>
      }
      if not @arrangers.is_empty() { <p class="muted">"Arranged by {@arrangers.join(", ")}"</p> }
      if not @my_rows.is_empty() and not quilt.is_finished {
        <p class="my-share">
          "You arrange {if @my_rows.size == 1 { "row" } else { "rows" }} {@my_rows.join(", ")}"
        </p>
      }
    </div>
  </li>
}
