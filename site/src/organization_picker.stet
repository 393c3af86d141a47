// Choosing organizations from the directory, and adding one that's missing.
import widgets/combobox { Option }
import ../../share/names
import ../../src/organizations { Organization, OrganizationName }

// Until a new organization has an id, this and its name stand in for one. So it has its place in
// the choice at once, and the server refuses a form that's sent too soon.
const new_prefix = "new:"

// `on.change` is given all the ids that are now chosen.
pub view OrganizationPicker(
  label: Str,
  hint: Str,
  directory: [Organization],
  chosen_ids: [Text],
  on.change: List<Text>,
) {
  var typed = ""
  var latest_ids = List<Text>()  // The choice may change while a name is being added.
  live chosen = chosen_ids.filter_map(id => option_for(directory, id))

  fn choose(options: List<Option>) {
    @latest_ids = options.map(it => it.value)
    on.change(@latest_ids)
    for picked in options {
      if not chosen_ids.has(picked.value) and new_name(picked.value) is some(name) { add(name) }
    }
  }

  action add(name: OrganizationName) {
    overlap if running

    id = await Server.organizations.add(name) catch error {
      @latest_ids.retain(it => new_name(it) != name)
      await on.change(@latest_ids)
      fail error
    }

    @latest_ids = @latest_ids.map(it => if new_name(it) == name { copy id } else { copy it })
    await on.change(@latest_ids)
  }

  <div class="picker">
    <span>{label}</span>

    // A name that's typed but not chosen would be left out unnoticed, so the pattern stops the
    // form.
    <combobox.MultiSelect
      pattern=" *"
      aria-label={label}
      chosen={@chosen}
      options={matches(directory, @typed)}
      no_options="Type a name to search for it, or to add it."
      on.search={@typed = value}
      on.change={choose(value)}
    />
    <small class="muted">
      if @typed.is_blank() {
        "{hint}"
      } else {
        "“{@typed}” isn't chosen yet. Pick it from the list, or clear the field."
      }
    </small>
  </div>
}

fn new_name(id: Str) -> OrganizationName? { OrganizationName.of(try id.strip_prefix(new_prefix)) }

fn option_for(directory: [Organization], id: Str) -> Option? {
  if new_name(id) is some(name) { return Option { value: id, label: name } }
  directory.first_where(it => it.id == id).map(it => option(it))
}

fn option(organization: Organization) -> Option {
  Option { value: organization.id, label: organization.name }
}

// The closest names come first, and adding a new one comes last.
fn matches(directory: [Organization], typed: Str) -> List<Option> {
  if typed.is_blank() { return directory.map(it => option(it)) }
  var options = directory
    .filter(it => names.shared_words(it.name, typed) > 0)
    .sorted_by(it => -names.shared_words(it.name, typed))
    .map(it => option(it))
  is_listed = directory.any(it => names.are_same(it.name, typed))
  if not is_listed and OrganizationName.of(typed.trim()) is some(name) {
    options.push(Option {
      value: "{new_prefix}{name}",
      label: "Add “{name}” as a new organization",
    })
  }

  options
}
