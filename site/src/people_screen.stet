// The coordinator's list of accounts. For anyone else the query is refused, and they get the error
// page.
import avatar { Avatar }
import icons { Icon }
import widgets/dialog
import widgets/menus { Menu, MenuItem }
import ../../src/people { Person }
import ./frame { Field, Shell }
import ./membership { is_waiting }

view PeopleScreen() at "/people" in Shell {
  live everyone = await Server.people.list()
  live waiting = @everyone.filter(person => is_waiting(person))

  <title>"People"</title>
  <main class="flow">
    <hgroup>
      <h1>"People"</h1>
      <p>
        "Anyone who has this site's address can ask to join. They see nothing until you let them in."
      </p>
    </hgroup>
    <div class="columns">
      <div class="wide stack">
        if not @waiting.is_empty() {
          <h2>"Waiting to be let in"</h2>
          <ul class="list">
            for person in @waiting { <Newcomer person={person}/> }
          </ul>
        }
        <Group
          title="The circle"
          listed={@everyone.filter(it => it.role is not :waiting and not it.is_disabled)}
        />
        <Group title="Disabled" listed={@everyone.filter(person => person.is_disabled)}/>
      </div>
      <div><InviteForm/></div>
    </div>
  </main>
}

view Group(title: Str, listed: List<Person>) {
  if not listed.is_empty() {
    <h2>{title}</h2>
    <ul class="list">
      for person in listed { <PersonRow person={person}/> }
    </ul>
  }
}

// What's wrong with the name that a newcomer gave.
type NameProblem = in_use | flawed

view Newcomer(person: Person) {
  var problem: NameProblem? = none

  <li tabindex="-1">
    <Avatar name={person.name}/>
    <div>{person.name}<small>{person.email}</small></div>
    <button
      class="primary small"
      aria-label="Let {person.email} in"
      on.click={await Server.people.let_in(person.id, none) catch error {
        @problem = match error.code {
          "name_in_use" => :in_use
          "name_is_flawed" => :flawed
          else => fail error
        }
      }}
    >
      "Let in"
    </button>
    <button
      class="ghost small"
      aria-label="Turn {person.email} away"
      on.click={await Server.people.set_disabled(person.id, true)}
    >
      "Turn away"
    </button>
    if @problem is some(problem) {
      <AnotherNameDialog person={person} problem={problem} on.close={@problem = none}/>
    }
  </li>
}

// This closes when they've been let in, since their row among those who are waiting goes.
view AnotherNameDialog(person: Person, problem: NameProblem, on.close) {
  <dialog.Dialog aria-label="Choose another name" on.close={on.close()}>
    // allow(unchecked-edit): a name can't change while its owner waits, and isn't saved afterward.
    <form on.submit={await Server.people.let_in(person.id, form)}>
      <h2>"Choose another name"</h2>
      <p>
        match problem {
          :in_use => "Someone in the circle is already called {person.name}. What should {person.email} go by? You could add an initial."
          :flawed => "The name that {person.email} gave has hidden characters. What should they go by? Please type it afresh."
        }
      </p>
      <Field
        label="Name"
        name="name"
        value={if problem is :in_use { person.name } else { "" }}
        required
        autocomplete="off"
        autofocus
      />
      <footer>
        <button type="button" on.click={on.close()}>"Cancel"</button>
        <button class="primary">"Let them in"</button>
      </footer>
    </form>
  </dialog.Dialog>
}

view PersonRow(person: Person) {
  <li tabindex="-1">
    <Avatar name={person.name}/>
    <div>{person.name}<small>{person.email}</small></div>
    if person.role is :coordinator { <span class="badge primary">"Coordinator"</span> }
    if person.is_invited { <span class="badge">"Invited"</span> }
    if person.may_change { <PersonMenu person={person}/> }
  </li>
}

view PersonMenu(person: Person) {
  action promote() {
    skip if running

    detail = "A coordinator can demote or disable any other, including you."
    if await dialog.confirm("Make {person.name} a coordinator?", detail: detail, accept: "Yes") {
      await Server.people.set_role(person.id, :coordinator)
    }
  }

  <Menu class="ghost icon" aria-label="Change {person.email}">
    view label() { <Icon name={icons.ellipsis}/> }
    if person.is_invited {
      <MenuItem on.click={Server.people.withdraw(person.id)}>"Withdraw the invitation"</MenuItem>
    } else if person.is_disabled {
      <MenuItem on.click={Server.people.set_disabled(person.id, false)}>"Enable"</MenuItem>
    } else {
      if person.role is :coordinator {
        <MenuItem on.click={Server.people.set_role(person.id, :member)}>"Make a member"</MenuItem>
      } else {
        <MenuItem on.click={promote()}>"Make a coordinator"</MenuItem>
      }
      <MenuItem on.click={Server.people.set_disabled(person.id, true)}>"Disable"</MenuItem>
    }
  </Menu>
}

view InviteForm() {
  <form
    class="card"
    on.submit={
      await Server.people.invite(form)
      form.reset()
    }
  >
    <h2>"Invite someone"</h2>
    <p class="muted">"They'll get an email with a link to choose their password."</p>
    <Field label="Their name" name="name" required autocomplete="off"/>
    <Field label="Their email" name="email" type="email" required autocomplete="off"/>
    <footer><button>"Invite"</button></footer>
  </form>
}
