// The chief's list of accounts. For anyone else the query is refused, and they get the error page.
import icons { Icon }
import extra/data_table
import widgets/dialog
import widgets/menus
import widgets/toasts
import ../../share/roles { Role }
import ../../src/handover
import ../../src/people { Person }
import ./layout { Field, Shell }

// `leaver` is the id of the person whose lines are being handed over, so that a link can lead
// there.
view PeopleScreen(edit leaver: Text = "") at "/people" in Shell {
  live everyone = await Server.people.list()
  live columns = [
    data_table.column("name", "Name"),
    data_table.column("email", "Email"),
    data_table.column("role", "Role"),
    data_table.actions_column("Actions"),
  ]
  live table = data_table.table(@everyone, person => person.id, @columns, default_sort: "role")

  <title>"People"</title>
  <main class="flow">
    <header>
      <hgroup>
        <h1>"People"</h1>
        <p>"Someone who joins sees nothing until you give them a role."</p>
      </hgroup>
    </header>
    <data_table.DataTable table={@table} label="People">
      view cell(person, field) {
        match field {
          "role" => <RoleCell person={person}/>
          "actions" => <PersonMenu person={person} on.hand_over={@leaver = person.id}/>
          else => "{@table.cell_text(person, field)}"
        }
      }
    </data_table.DataTable>
    <section><h2>"Invite someone"</h2><InviteForm/></section>
    if @everyone.first_where(it => it.id == @leaver) is some(person) {
      <HandoverDialog leaver={person} everyone={@everyone} key={person.id} on.close={@leaver = ""}/>
    }
  </main>
}

view RoleCell(person: Person) {
  <span class="row">
    <span class.warning={person.role is :newcomer}>{person.role.title}</span>
    if person.is_invited { <span class="badge">"Invited"</span> }
    if person.is_disabled { <span class="badge danger">"Disabled"</span> }
  </span>
}

view PersonMenu(person: Person, on.hand_over) {
  <menus.Menu class="ghost icon" aria-label="Change {person.email}">
    view label() { <Icon name={icons.ellipsis}/> }
    if person.may_change { <AccountItems person={person}/> }
    <menus.MenuItem on.click={on.hand_over()}>"Hand over their lines…"</menus.MenuItem>
  </menus.Menu>
}

view AccountItems(person: Person) {
  for role in Role.all if role is not :newcomer {
    <menus.RadioItem
      checked={role == person.role}
      on.click={await Server.people.set_role(person.id, role)}
    >
      {role.title}
    </menus.RadioItem>
  }
  <hr/>
  <menus.MenuItem on.click={await Server.people.set_disabled(person.id, not person.is_disabled)}>
    if person.is_disabled { "Enable the account" } else { "Disable the account" }
  </menus.MenuItem>
  if person.is_invited {
    <menus.MenuItem on.click={await Server.people.withdraw(person.id)}>
      "Withdraw the invitation"
    </menus.MenuItem>
  }
}

view HandoverDialog(leaver: Person, everyone: [Person], on.close) {
  live engineers =
    everyone.filter(it => it.role.service is not none and not it.is_disabled and not it.is_invited)

  <dialog.Dialog aria-label="Hand over lines" on.close={on.close()}>
    <form
      on.submit={
        count = await Server.handover.hand_over(leaver.id, form)
        toasts.show("Handed over {count.with_noun("line", "lines")}.", kind: :success)
        on.close()
      }
    >
      <h2>"Hand over {leaver.name}'s lines"</h2>
      <p>
        "Of the lines that {leaver.email} has, the new engineer gets those of their own service, in every street. None of them moves."
      </p>
      // Two people can have one name, so the choices have addresses too.
      <label>
        "To"
        <select name="successor_id" required>
          <option value="">"Choose an engineer"</option>
          for person in @engineers if person.id != leaver.id {
            <option value={person.id}>
              "{person.name} · {person.role.title} · {person.email}"
            </option>
          }
        </select>
      </label>
      <footer>
        <button type="button" on.click={on.close()}>"Cancel"</button>
        <button class="primary">"Hand over"</button>
      </footer>
    </form>
  </dialog.Dialog>
}

view InviteForm() {
  <form
    class="full-width"
    on.submit={
      await Server.people.invite(form)
      form.reset()
      toasts.show("The invitation is on its way.", kind: :success)
    }
  >
    <div class="fields">
      <Field label="Their name" name="name" required autocomplete="off"/>
      <Field label="Their email" name="email" type="email" required autocomplete="off"/>
      <label>
        "Their role"
        <select name="role">
          for role in Role.all if role is not :newcomer {
            <option value={role}>{role.title}</option>
          }
        </select>
      </label>
    </div>
    <div class="row">
      <button class="primary">"Invite"</button>
      <p class="muted">"A chief engineer can demote or disable any other, including you."</p>
    </div>
  </form>
}
