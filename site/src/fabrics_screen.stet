// The circle's fabrics.
import ../../src/fabrics
import ./layout { Shell }

view FabricsScreen() at "/" in Shell {
  live stash = await Server.fabrics.list()

  <main class="flow">
    <h1>"Fabrics"</h1>
    if @stash.is_empty() { <p class="empty">"There are no fabrics yet."</p> }
    <ul class="list">
      for fabric in @stash { <li>{fabric.cloth.name}</li> }
    </ul>
  </main>
}
