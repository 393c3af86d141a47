// What an officer can do to an entry in the directory.
import calls
import editing { Draft }
import icons { Icon }
import widgets/dialog
import widgets/menus { MenuItem }
import ../../src/organizations { Organization }
import ./layout { Field, FormButtons }
import ./organization_fields { LinkField }

type Chore = renaming | linking

pub view OrganizationMenu(
  organization: Organization,
  aliases: [Organization],
  directory: [Organization],
) {
  var doing: Chore? = none

  <menus.Menu class="ghost icon" aria-label="Change {organization.name}">
    view label() { <Icon name={icons.ellipsis}/> }
    <MenuItem on.click={@doing = :renaming}>"Rename"</MenuItem>
    <MenuItem on.click={@doing = :linking}>"Same as another…"</MenuItem>
    for alias in aliases {
      <MenuItem on.click={separate(alias)}>
        <span>"Separate " <bdi>{alias.name}</bdi></span>
      </MenuItem>
    }
  </menus.Menu>
  if @doing is some(doing) {
    <dialog.Dialog aria-label={organization.name} on.close={@doing = none}>
      match doing {
        :renaming => <RenameForm organization={organization} on.close={@doing = none}/>
        :linking => <LinkForm
          organization={organization}
          directory={directory}
          on.close={@doing = none}
        />
      }
    </dialog.Dialog>
  }
}

action separate(alias: Organization) {
  skip if running

  detail = "A tie to one will no longer count for the other, which may let people into a thread. Any names that it brought along go with it."
  if await dialog.confirm(
    "Is {alias.name} a different organization?",
    detail: detail,
    accept: "Separate",
  ) {
    // allow(unchecked-edit): The question has just named this entry, as it was when they picked it.
    await Server.organizations.separate(calls.Seen.of(alias))
  }
}

view RenameForm(organization: Organization, on.close) {
  var draft = Draft.of(organization.name)

  <form
    edits={edit @draft}
    key={organization.id}
    on.submit={
      await Server.organizations.rename(organization.id, form)
      on.close()
    }
  >
    <h2>"Rename " <bdi>{organization.name}</bdi></h2>
    <Field label="New name" value={edit @draft} required autofocus/>
    <FormButtons label="Save" on.cancel={on.close()}/>
  </form>
}

view LinkForm(organization: Organization, directory: [Organization], on.close) {
  live decision = calls.deciding_on(organization)

  <form
    id="linking"
    on.submit={
      await Server.organizations.link(@decision.seen, form)
      on.close()
    }
  >
    <h2><bdi>{organization.name}</bdi></h2>
    <LinkField form_id="linking" organization={organization} directory={directory}/>
    <p class="muted">"A tie to either one will then count for both, at once."</p>
    <FormButtons label="Link them" on.cancel={on.close()}/>
  </form>
}
