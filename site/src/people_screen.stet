// The owner's list of accounts. For anyone else the query is refused, and they get the error page.
import avatar { Avatar }
import widgets/toasts
import ../../src/people { Person }
import ../../src/roles { Role }
import ./layout { Field, Shell }

view PeopleScreen() at "/people" in Shell {
  live everyone = await Server.people.list()

  <title>"People"</title>
  <header>
    <hgroup>
      <h1>"People"</h1>
      <p>
        "Helpers record their work. A teacher can also leave advice. Only you approve work during a rest."
      </p>
    </hgroup>
  </header>
  <div class="columns">
    <ul class="list wide">
      for person in @everyone { <PersonRow person={person}/> }
    </ul>
    <InviteForm/>
  </div>
}

view InviteForm() {
  <form
    class="card"
    on.submit={
      await Server.people.invite(form)
      form.reset()
      toasts.show("The invitation is on its way.", kind: :success)
    }
  >
    <h2>"Invite someone"</h2>
    <Field label="Their name" name="name" required autocomplete="off"/>
    <Field label="Their email" name="email" type="email" required autocomplete="off"/>
    <label>
      "Their role"
      <select name="role">
        <option value="helper">"Helper"</option>
        <option value="teacher">"Teacher"</option>
      </select>
    </label>
    <footer><button class="primary">"Invite"</button></footer>
  </form>
}

view PersonRow(person: Person) {
  <li tabindex="-1">
    <Avatar name={person.name}/>
    <div>
      {person.name}
      <small>
        "{person.email} · {person.role.name}"
        if person.is_invited { " · invited" }
        if person.is_disabled { " · disabled" }
      </small>
    </div>
    if person.may_change { <PersonButtons person={person}/> }
  </li>
}

view PersonButtons(person: Person) {
  live other_role = if person.role is :helper { Role.teacher } else { Role.helper }
  live verb = if person.is_disabled { "Enable" } else { "Disable" }

  <button
    class="small ghost"
    aria-label="Make {person.name} a {@other_role.name}"
    on.click={await Server.people.set_role(person.id, @other_role)}
  >
    "Make {@other_role.name}"
  </button>
  if person.is_invited {
    <button
      class="small ghost"
      aria-label="Withdraw {person.name}'s invitation"
      on.click={await Server.people.withdraw(person.id)}
    >
      "Withdraw"
    </button>
  } else {
    <button
      class="small ghost"
      aria-label="{@verb} {person.name}"
      on.click={await Server.people.set_disabled(person.id, not person.is_disabled)}
    >
      {@verb}
    </button>
  }
}
