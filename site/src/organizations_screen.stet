// The directory of organizations.
import locale
import text_search
import ../../src/account
import ../../src/organizations { Organization }
import ./layout { Shell }
import ./organization_forms { OrganizationMenu }

view OrganizationsScreen(edit search: Text = "") at "/organizations" in Shell {
  live me = await Server.account.me()
  live directory = await Server.organizations.list()

  <title>"Organizations"</title>
  <main class="flow reading">
    <header>
      <hgroup>
        <h1>"Organizations"</h1>
        <p>"Ties and applications are matched by this list, which everyone can read."</p>
      </hgroup>
    </header>
    <div class="toolbar">
      <input type="search" aria-label="Search" placeholder="Search" value={edit @search}/>
      <NewOrganizationForm/>
    </div>
    if @directory.is_empty() {
      <p class="empty">"No organizations yet. Add the first one above."</p>
    }
    <ul class="list">
      for organization in @directory if organization.same_as is none {
        aliases = @directory.filter(it => it.same_as == organization.id)
        if ([organization] + aliases).any(it => text_search.contains(it.name, @search.trim())) {
          <li>
            <Names organization={organization} aliases={aliases}/>
            if @me.allowed.has(:oversee) {
              <OrganizationMenu
                organization={organization}
                aliases={aliases}
                directory={@directory}
              />
            }
          </li>
        }
      }
    </ul>
  </main>
}

view Names(organization: Organization, aliases: [Organization]) {
  <div>
    <strong>{organization.name}</strong>
    if not aliases.is_empty() {
      <small>"Also known as {locale.list(aliases.map(it => it.name))}"</small>
    }
  </div>
}

view NewOrganizationForm() {
  <form
    class="row"
    on.submit={
      _ = await Server.organizations.add(form)
      form.reset()
    }
  >
    <div>
      <input name="name" aria-label="New organization" placeholder="New organization" required/>
    </div>
    <button class="primary">"Add"</button>
  </form>
}
