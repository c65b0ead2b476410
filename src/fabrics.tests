import server/scenarios { anonymous }
import ./main { play }
import ./people { invited }

test "a new circle has no fabrics, and a visitor can't ask for them" with scenarios {
  play(() => {
    expect invited("ann").0.send(Server.fabrics.list()).is_empty()
    expect anonymous().send(Server.fabrics.list()) fails e and e.kind is :signed_out
  })
}
