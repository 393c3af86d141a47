// The secretary's list of accounts. Anyone else is refused, and gets the error page.
import avatar { Avatar }
import editing { Draft }
import icons { Icon }
import extra/data_table { column }
import widgets/dialog
import widgets/menus { MenuItem }
import widgets/toasts
import ../../src/people { Person }
import ../../src/roles { Role }
import ./layout { Field, FormButtons, Shell }
import ./words

view PeopleScreen() at "/people" in Shell {
  live everyone = await Server.people.list()
  live columns = [
    column("name", "Name"),
    column("email", "Email"),
    column("role", "Role"),
    column("standing", "Standing"),
    data_table.actions_column("Actions"),
  ]
  live table = data_table.table(
    @everyone,
    person => person.id,
    @columns,
    default_sort: "name",
    is_paged: false,
  )
  var is_inviting = false

  <title>"People"</title>
  <main class="flow">
    <header>
      <hgroup>
        <h1>"People"</h1>
        <p>
          "Members and the chair count toward the minimum once they accept, and until they leave."
        </p>
      </hgroup>
      <button class="primary" on.click={@is_inviting = true}>
        <Icon name={icons.plus}/>"Invite someone"
      </button>
    </header>
    <data_table.Table table={@table} label="People">
      view cell(person, field) { <PersonCell person={person} field={field}/> }
    </data_table.Table>
    if @is_inviting { <InviteDialog on.close={@is_inviting = false}/> }
  </main>
}

view PersonCell(person: Person, field: Str) {
  match field {
    "name" => <span class="row"><Avatar name={person.name}/><bdi>{person.name}</bdi></span>
    "email" => <bdi>{person.email}</bdi>
    "role" => "{words.role(person.role)}"
    "standing" => match person.standing {
      :invited => <span class="status warning">"Invited"</span>
      :serving => <span class="status success">"Serving"</span>
      :left => <span class="status">"Left"</span>
    }
    else => <PersonMenu person={person}/>
  }
}

view PersonMenu(person: Person) {
  var is_renaming = false

  <menus.Menu class="ghost icon" aria-label="Change {person.name}">
    view label() { <Icon name={icons.ellipsis}/> }
    <MenuItem on.click={@is_renaming = true}>"Rename"</MenuItem>
    if not person.is_me {
      for role in Role.all if role != person.role {
        <MenuItem on.click={await Server.people.set_role(person.id, role)}>
          "Make {role.name}"
        </MenuItem>
      }
      match person.standing {
        :invited => <MenuItem on.click={await Server.people.withdraw(person.id)}>
          "Withdraw invitation"
        </MenuItem>
        :serving => <MenuItem on.click={await Server.people.set_left(person.id, true)}>
          "Mark as left"
        </MenuItem>
        :left => <MenuItem on.click={await Server.people.set_left(person.id, false)}>
          "Bring back"
        </MenuItem>
      }
    }
  </menus.Menu>
  if @is_renaming {
    <RenameDialog person={person} on.close={@is_renaming = false}/>
  }
}

view RenameDialog(person: Person, on.close) {
  var draft = Draft.of(person.name)

  <dialog.Dialog aria-label="Rename someone" on.close={on.close()}>
    <form
      edits={edit @draft}
      key={person.id}
      on.submit={
        await Server.people.rename(person.id, form)
        on.close()
      }
    >
      <h2>"Rename " <bdi>{person.name}</bdi></h2>
      <Field label="New name" value={edit @draft} required autofocus/>
      <FormButtons label="Save" on.cancel={on.close()}/>
    </form>
  </dialog.Dialog>
}

view InviteDialog(on.close) {
  <dialog.Dialog aria-label="Invitation" on.close={on.close()}>
    <form
      on.submit={
        await Server.people.invite(form)
        toasts.show("The invitation is on its way.", kind: :success)
        on.close()
      }
    >
      <h2>"Invite someone"</h2>
      <Field label="Their name" name="name" required autocomplete="off" autofocus/>
      <Field label="Their email" name="email" type="email" required autocomplete="off"/>
      <label>
        "Their role"
        <select name="role">
          for role in Role.all { <option value={role}>{words.role(role)}</option> }
        </select>
      </label>
      <p class="muted">"A secretary can demote or remove any other secretary, including you."</p>
      <FormButtons label="Send invitation" on.cancel={on.close()}/>
    </form>
  </dialog.Dialog>
}
