import server/scenarios { anonymous }
import ./account { joined }
import ./main { play }

test "a new circle has no fabrics, and a visitor can't ask for them" with scenarios {
  play(() => {
    expect joined("ann").send(Server.fabrics.list()).is_empty()
    expect anonymous().send(Server.fabrics.list()) fails e and e.kind is :signed_out
  })
}
