// The directory of organizations.
import ../../src/organizations
import ./layout { Shell }

view OrganizationsScreen() at "/organizations" in Shell {
  live directory = await Server.organizations.list()

  <title>"Organizations"</title>
  <main class="flow reading">
    <header>
      <hgroup>
        <h1>"Organizations"</h1>
        <p>"Ties and applications are matched by this list, which everyone can read."</p>
      </hgroup>
    </header>
    <NewOrganizationForm/>
    if @directory.is_empty() {
      <p class="empty">"No organizations yet. Add the first one above."</p>
    }
    <ul class="list">
      for organization in @directory { <li><strong>{organization.name}</strong></li> }
    </ul>
  </main>
}

view NewOrganizationForm() {
  <form
    class="row"
    on.submit={
      _ = await Server.organizations.add(form)
      form.reset()
    }
  >
    <div>
      <input name="name" aria-label="New organization" placeholder="New organization" required/>
    </div>
    <button class="primary">"Add"</button>
  </form>
}
