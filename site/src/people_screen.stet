// The coordinator's list of accounts. For anyone else the query is refused, and they get the error
// page.
import avatar { Avatar }
import widgets/dialog
import ../../src/people { Person }
import ./frame { Field, Shell }

view PeopleScreen() at "/people" in Shell {
  live everyone = await Server.people.list()
  live waiting = @everyone.filter(person => is_waiting(person))

  <title>"People"</title>
  <main class="flow">
    <hgroup>
      <h1>"People"</h1>
      <p>
        "Anyone who has this site's address can ask to join. They see nothing until you let them in."
      </p>
    </hgroup>
    <div class="columns">
      <div class="wide stack">
        if not @waiting.is_empty() {
          <h2>"Waiting to be let in"</h2>
          <ul class="list">
            for person in @waiting { <Newcomer person={person}/> }
          </ul>
        }
        <h2>"The circle"</h2>
        <ul class="list">
          for person in @everyone if not is_waiting(person) { <PersonRow person={person}/> }
        </ul>
      </div>
      <div><InviteForm/></div>
    </div>
  </main>
}

pub fn is_waiting(person: Person) -> Bool { person.role is :waiting and not person.is_disabled }

view Newcomer(person: Person) {
  <li tabindex="-1">
    <Avatar name={person.name}/>
    <div>{person.name}<small>{person.email}</small></div>
    <button
      class="primary small"
      aria-label="Let {person.email} in"
      on.click={await Server.people.let_in(person.id)}
    >
      "Let in"
    </button>
    <button
      class="ghost small"
      aria-label="Turn {person.email} away"
      on.click={await Server.people.set_disabled(person.id, true)}
    >
      "Turn away"
    </button>
  </li>
}

view PersonRow(person: Person) {
  <li tabindex="-1">
    <Avatar name={person.name}/>
    <div>{person.name}<small>{person.email}</small></div>
    if person.role is :coordinator { <span class="badge primary">"Coordinator"</span> }
    if person.is_invited { <span class="badge">"Invited"</span> }
    if person.is_disabled { <span class="badge warning">"Disabled"</span> }
    if person.may_change { <PersonButtons person={person}/> }
  </li>
}

view PersonButtons(person: Person) {
  live verb = if person.is_disabled { "Enable" } else { "Disable" }

  if person.is_invited {
    <button
      class="ghost small"
      aria-label="Withdraw {person.email}"
      on.click={await Server.people.withdraw(person.id)}
    >
      "Withdraw"
    </button>
  } else {
    if not person.is_disabled { <RoleButton person={person}/> }
    <button
      class="ghost small"
      aria-label="{@verb} {person.email}"
      on.click={await Server.people.set_disabled(person.id, not person.is_disabled)}
    >
      {@verb}
    </button>
  }
}

view RoleButton(person: Person) {
  if person.role is :coordinator {
    <button
      class="ghost small"
      aria-label="Make {person.email} a member"
      on.click={await Server.people.set_role(person.id, :member)}
    >
      "Make a member"
    </button>
  } else {
    <button
      class="ghost small"
      aria-label="Make {person.email} a coordinator"
      on.click={
        detail = "A coordinator can demote or disable any other, including you."
        if await dialog.confirm(
          "Make {person.name} a coordinator?",
          detail: detail,
          accept: "Yes",
        ) {
          await Server.people.set_role(person.id, :coordinator)
        }
      }
    >
      "Make a coordinator"
    </button>
  }
}

view InviteForm() {
  <form
    class="card"
    on.submit={
      await Server.people.invite(form)
      form.reset()
    }
  >
    <h2>"Invite someone"</h2>
    <p class="muted">"They'll get an email with a link to choose their password."</p>
    <Field label="Their name" name="name" required autocomplete="off"/>
    <Field label="Their email" name="email" type="email" required autocomplete="off"/>
    <footer><button>"Invite"</button></footer>
  </form>
}
