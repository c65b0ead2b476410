// The circle's fabrics.
import ../../src/fabrics
import ./layout { Layout }

view FabricsScreen() at "/" in Layout {
  live stash = await Server.fabrics.list()

  <header>
    <h1>"Fabrics"</h1>
    <button on.click={Server.sign_out("/")}>"Sign out"</button>
  </header>
  if @stash.is_empty() { <p class="empty">"There are no fabrics yet."</p> }
  <ul class="list">
    for fabric in @stash { <li>{fabric.cloth.name}</li> }
  </ul>
}
