// The directory of organizations.
import text_search
import ../../src/account
import ../../src/organizations { Organization }
import ./layout { Shell }
import ./organization_forms { OrganizationMenu }
import ./typed { NameList }

view OrganizationsScreen(edit search: Text = "") at "/organizations" in Shell {
  live me = await Server.account.me()
  live directory = await Server.organizations.list()

  // An organization is listed under its main name, whichever of its names matches.
  live found_ids = @directory
    .filter(it => text_search.contains(it.name, @search.trim()))
    .map(it => it.same_as else it.id)

  <title>"Organizations"</title>
  <main class="flow reading">
    <header>
      <hgroup>
        <h1>"Organizations"</h1>
        <p>"Ties and applications are matched by this list, which everyone can read."</p>
      </hgroup>
    </header>
    <div class="toolbar">
      <input type="search" aria-label="Search" placeholder="Search" value={edit @search}/>
      <NewOrganizationForm/>
    </div>
    if @directory.is_empty() {
      <p class="empty">"No organizations yet. Add the first one above."</p>
    } else if @found_ids.is_empty() {
      <p class="empty">"No organization matches that."</p>
    }
    <ul class="list">
      for organization in @directory if @found_ids.has(organization.id) {
        aliases = @directory.filter(it => it.same_as == organization.id)
        <li>
          <Names organization={organization} aliases={aliases}/>
          if @me.allowed.has(:oversee) {
            <OrganizationMenu organization={organization} aliases={aliases} directory={@directory}/>
          }
        </li>
      }
    </ul>
  </main>
}

view Names(organization: Organization, aliases: [Organization]) {
  <div>
    <strong><bdi>{organization.name}</bdi></strong>
    if not aliases.is_empty() {
      <small>"Also known as " <NameList names={aliases.map(it => it.name)}/></small>
    }
  </div>
}

view NewOrganizationForm() {
  <form
    class="row"
    on.submit={
      _ = await Server.organizations.add(form)
      form.reset()
    }
  >
    <div>
      <input name="name" aria-label="New organization" placeholder="New organization" required/>
    </div>
    <button class="primary">"Add"</button>
  </form>
}
