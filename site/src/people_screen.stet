// The geneticist's list of accounts. Anyone else is refused, and gets the error page.
import avatar { Avatar }
import widgets/dialog
import ../../src/people { Person }
import ../../src/roles { Role }
import ./layout { Field, Shell }

const roles_to_give: List<Role> = [:curator, :geneticist]

view PeopleScreen() at "/people" in Shell {
  live everyone = await Server.people.list()

  <title>"People"</title>
  <h1>"People"</h1>
  <div class="columns">
    <ul class="list wide">
      for person in @everyone { <PersonRow person={person}/> }
    </ul>
    <InvitationForm/>
  </div>
}

view InvitationForm() {
  <form
    class="card"
    on.submit={
      await Server.people.invite(form)
      form.reset()
    }
  >
    <h2>"Invite someone"</h2>
    <Field label="Their name" name="name" required autocomplete="off"/>
    <Field label="Their email" name="email" type="email" required autocomplete="off"/>
    <label>
      "Their role"
      <select name="role">
        for role in roles_to_give key role { <option value={role}>{role.label}</option> }
      </select>
    </label>
    <p class="muted">"A geneticist can demote or disable any other geneticist, including you."</p>
    <button class="primary">"Invite"</button>
  </form>
}

view PersonRow(person: Person) {
  <li tabindex="-1">
    <Avatar name={person.name}/>
    <div>
      {person.name}
      <small>
        "{person.role.label} · {person.email}"
        if person.is_invited { " · invited" }
        if person.is_disabled { " · disabled" }
      </small>
    </div>
    if person.may_change { <PersonButtons person={person}/> }
  </li>
}

view PersonButtons(person: Person) {
  fn give(role: Role) {
    if role is :geneticist and not await is_sure_of_geneticist(person) { return }
    await Server.people.set_role(person.id, role)
  }

  if person.role is :waiting {
    <button
      class="small primary"
      aria-label="Let {person.email} in"
      on.click={await Server.people.set_role(person.id, :curator)}
    >
      "Let in"
    </button>
  } else {
    for role in roles_to_give.filter(it => it != person.role) key role {
      <button
        class="small"
        aria-label="Make {person.email} {role.name}"
        on.click={await give(role)}
      >
        "Make {role.name}"
      </button>
    }
  }

  verb = if person.is_disabled { "Enable" } else { "Disable" }

  <button
    class="small ghost"
    aria-label="{verb} {person.email}"
    on.click={await Server.people.set_disabled(person.id, not person.is_disabled)}
  >
    {verb}
  </button>
  if person.is_invited {
    <button
      class="small ghost"
      aria-label="Delete {person.email}"
      on.click={await Server.people.withdraw(person.id)}
    >
      "Delete"
    </button>
  }
}

// Two people may share a name, so this gives the address too.
fn is_sure_of_geneticist(person: Person) -> Bool {
  await dialog.confirm(
    "Make {person.name} a geneticist?",
    "{person.email} will see the wild sites, and can disable other geneticists, including you.",
    accept: "Make them a geneticist",
    is_destructive: true,
  )
}
