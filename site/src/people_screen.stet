// The director's list of accounts. For anyone else the query is refused, and they get the error
// page.
import calls
import unicode
import widgets/dialog
import ../../share/roles { Role }
import ../../src/account
import ../../src/people { Person }
import ./layout { Field, Shell }
import ./people_questions { Act }

view PeopleScreen() at "/people" in Shell {
  live everyone = await Server.people.list()
  live is_admin = await Server.account.is_admin()

  fn agrees_to(act: Act, person: Person) -> Bool {
    question = people_questions.about(person, act)
    is_sure = await dialog.confirm(
      question.title,
      detail: question.detail,
      accept: question.accept,
      is_destructive: question.is_destructive,
    )

    // If she has been promoted meanwhile, say, the question lacked its warning.
    if is_sure and not @everyone.has(person) {
      fail calls.invalid("{person.name}'s account has just changed, so nothing was done.")
    }

    is_sure
  }

  fn carry_out(act: Act, person: Person) {
    if not await agrees_to(act, person) { return }
    match act {
      :disable => await Server.people.set_disabled(person.id, true)
      :delete => await Server.people.withdraw(person.id)
      :make(role) => await Server.people.set_role(person.id, role)
    }
  }

  // Inviting an address again also sets its role. Returns false if she thinks better of that.
  fn invite(name: account.UserName, email: Text, role: Role) -> Bool {
    address = unicode.lower(unicode.trim(email))
    earlier = @everyone.first_where(it => it.is_invited and unicode.lower(it.email) == address)
    if earlier is some(person) and person.may_change and person.role != role {
      if not await agrees_to(:make(role), person) { return false }
    }

    await Server.people.invite(name, email, role)
    true
  }

  <title>"People"</title>
  <hgroup>
    <h1>"People"</h1>
    <p>"Disabling or demoting someone can end her invitations."</p>
  </hgroup>
  <ul class="list">
    for person in @everyone {
      <PersonRow person={person} is_admin={@is_admin} on.act={await carry_out(value, person)}/>
    }
  </ul>
  <h2>"Invite someone"</h2>
  <form class="card short-form" on.submit={if await invite(form) { form.reset() }}>
    <Field label="Their name" name="name" required autocomplete="off"/>
    <Field label="Their email" name="email" type="email" required autocomplete="off"/>
    <label>
      "Their role"
      <select name="role">
        for role in Role.all.filter(it => @is_admin or it is :member) key role {
          <option value={role}>{role.name}</option>
        }
      </select>
    </label>
    if @is_admin {
      <p class="muted">"An admin can demote or disable any other admin, including you."</p>
    }
    <button class="primary">"Invite"</button>
  </form>
}

view PersonRow(person: Person, is_admin: Bool, on.act: Act) {
  <li tabindex="-1">
    <div>
      "{person.name} ({person.email})"
      <small>
        {person.role.name}
        if person.is_invited { ", invited" }
      </small>
    </div>
    if person.may_change {
      for role in Role.all.filter(it => is_admin and it != person.role) key role {
        <button aria-label="Make {person.email} {role.name}" on.click={await on.act(:make(role))}>
          "Make {role.name}"
        </button>
      }
      verb = if person.is_disabled { "Enable" } else { "Disable" }
      <button
        aria-label="{verb} {person.email}"
        on.click={
          if person.is_disabled {
            await Server.people.set_disabled(person.id, false)
          } else {
            await on.act(:disable)
          }
        }
      >
        {verb}
      </button>
      if person.is_invited {
        <button aria-label="Delete {person.email}" on.click={await on.act(:delete)}>
          "Delete"
        </button>
      }
    }
  </li>
}
