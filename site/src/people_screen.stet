// The planners' list of accounts. For anyone else the query is refused, and they get the error
// page.
import avatar { Avatar }
import calls { Seen }
import icons { Icon }
import locale
import widgets/dialog
import widgets/menus
import widgets/toasts
import ../../src/account
import ../../src/people { Person }
import ../../src/roles { Role }
import ./layout { Field, Shell }
import ./words

view PeopleScreen() at "/people" in Shell {
  live everyone = await Server.people.list()
  live is_admin = await Server.account.is_admin()

  <title>"People"</title>
  <header>
    <hgroup>
      <h1>"People"</h1>
      <p>"Each farm has one grower's account. Planners set the capacity and the varieties."</p>
    </hgroup>
  </header>
  <div class="columns">
    <section class="wide">
      <h2>"Accounts"</h2>
      <ul class="list">
        for person in @everyone { <PersonRow person={person} is_admin={@is_admin}/> }
      </ul>
    </section>
    <section><h2>"Invite someone"</h2> <InviteForm is_admin={@is_admin}/></section>
  </div>
}

view InviteForm(is_admin: Bool) {
  <form
    on.submit={
      await Server.people.invite(form)
      form.reset()
      toasts.show("The invitation is on its way.", kind: :success)
    }
  >
    <Field label="Their name, or their farm's" name="name" required autocomplete="off"/>
    <Field label="Their email" name="email" type="email" required autocomplete="off"/>
    <label>
      "Their role"
      <select name="role">
        for role in Role.all.filter(it => is_admin or it is :grower) key role {
          <option value={role}>{role.name}</option>
        }
      </select>
    </label>
    if is_admin {
      <p class="muted">"An admin can demote or disable any other admin, including you."</p>
    }
    <button class="primary">"Invite"</button>
  </form>
}

view PersonRow(person: Person, is_admin: Bool) {
  <li tabindex="-1">
    <Avatar name={person.name}/>
    <div>{person.name} <small>{person.email}</small></div>
    <span class="badges">
      if person.is_invited { <span class="badge warning">"invited"</span> }
      if person.is_disabled { <span class="badge danger">"disabled"</span> }
      if person.is_out_of_plan { <span class="badge">"out of the plan"</span> }
      <span class="badge" class.primary={person.role is :grower}>{person.role.name}</span>
    </span>
    if person.may_change { <PersonMenu person={person} is_admin={is_admin}/> }
  </li>
}

view PersonMenu(person: Person, is_admin: Bool) {
  action disable() {
    skip if running

    stopping = await Server.people.invitations_at_stake(person.id)
    var detail: Text = "They'll be signed out, and won't be able to sign in until you enable them. Their crop stays in the plan."
    if not stopping.is_empty() {
      detail += " {stopping.size.with_noun("invitation", "invitations")} of theirs will be disabled too: {stopping.join(", ")}."
    }

    question = "Disable {person.name}?"
    if await dialog.confirm(question, detail: detail, accept: "Disable", is_destructive: true) {
      await Server.people.set_disabled(person.id, true)
    }
  }

  action take_out() {
    skip if running

    departure = await Server.people.departure(person.id)
    detail = "From this week on, {words.crates(departure.crates)} will leave the plan, with {locale.number(departure.planted)} of them planted. The blocks stay saved, and enabling the account puts them back."
    question = "Take {person.name} out of the plan?"
    if await dialog.confirm(question, detail: detail, accept: "Take out", is_destructive: true) {
      // allow(unchecked-edit): no refresh changes this, so it's just what the question showed.
      await Server.people.take_out(Seen.of(departure))
    }
  }

  <menus.Menu class="ghost icon small" aria-label="Change {person.email}">
    view label() { <Icon name={icons.ellipsis}/> }
    for role in Role.all.filter(it => is_admin and it != person.role) key role {
      <menus.MenuItem on.click={await Server.people.set_role(person.id, role)}>
        "Make {role.name}"
      </menus.MenuItem>
    }
    if person.is_disabled {
      <menus.MenuItem on.click={await Server.people.set_disabled(person.id, false)}>
        "Enable"
      </menus.MenuItem>
      if not person.is_out_of_plan {
        <menus.MenuItem on.click={take_out()}>"Take out of the plan…"</menus.MenuItem>
      }
    } else {
      <menus.MenuItem on.click={disable()}>"Disable…"</menus.MenuItem>
    }
    if person.is_invited {
      <menus.MenuItem on.click={await Server.people.withdraw(person.id)}>
        "Withdraw invitation"
      </menus.MenuItem>
    }
  </menus.Menu>
}
