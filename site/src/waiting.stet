// What someone sees after they've joined, until a coordinator lets them in.
import ../../src/account

pub view Waiting() {
  live standing = Server.account.standing()

  task live { await Server.follow_changes() }

  task come_in {
    run while @standing?.is_let_in == true

    Nav.reload()
  }

  <img src="/icon.svg" alt="" width="96"/>
  if @standing is some(mine) {
    <h1>"You're on the list, {mine.name}"</h1>
    if mine.has_coordinator {
      <p>"Ask your coordinator to let you in. This page will open by itself when they have."</p>
    } else {
      <p>
        "This circle has no coordinator to let you in yet. Whoever runs this site can add one, by starting it with ADMIN_EMAIL and ADMIN_PASSWORD."
      </p>
    }
  }
  <p><button on.click={Server.sign_out("/")}>"Sign out"</button></p>
}
