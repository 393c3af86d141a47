// Choosing organizations from the directory, and adding one that's missing.
import widgets/combobox { Option }
import ../../share/names
import ../../src/organizations { Organization, OrganizationName }

// An option's value is an organization's id, or else this followed by a name to add.
const new_prefix = "new:"

// `on.change` is given all the ids that are now chosen.
pub view OrganizationPicker(
  label: Str,
  hint: Str,
  directory: [Organization],
  chosen_ids: [Text],
  on.change: List<Text>,
) {
  var typed = ""
  live chosen =
    chosen_ids.filter_map(id => directory.first_where(it => it.id == id).map(it => option(it)))

  fn choose(options: List<Option>) {
    var ids = List<Text>()
    for picked in options {
      if picked.value.strip_prefix(new_prefix) is some(text)
          and OrganizationName.of(text) is some(name) {
        id = await Server.organizations.add(name)
        ids.push(id)
      } else {
        ids.push(picked.value)
      }
    }

    await on.change(ids)
  }

  <div class="picker">
    <span>{label}</span>

    // A name that's typed but not chosen would be left out unnoticed, so the pattern stops the
    // form.
    <combobox.MultiSelect
      pattern=" *"
      aria-label={label}
      chosen={@chosen}
      options={matches(directory, @typed)}
      no_options="Type a name to search for it, or to add it."
      on.search={@typed = value}
      on.change={await choose(value)}
    />
    <small class="muted">
      if @typed.is_blank() {
        "{hint}"
      } else {
        "“{@typed}” isn't chosen yet. Pick it from the list, or clear the field."
      }
    </small>
  </div>
}

fn option(organization: Organization) -> Option {
  Option { value: organization.id, label: organization.name }
}

// The closest names come first, and adding a new one comes last.
fn matches(directory: [Organization], typed: Str) -> List<Option> {
  if typed.is_blank() { return directory.map(it => option(it)) }
  var options = directory
    .filter(it => names.shared_words(it.name, typed) > 0)
    .sorted_by(it => -names.shared_words(it.name, typed))
    .map(it => option(it))
  is_listed = directory.any(it => names.are_same(it.name, typed))
  if not is_listed and OrganizationName.of(typed.trim()) is some(name) {
    options.push(Option {
      value: "{new_prefix}{name}",
      label: "Add “{name}” as a new organization",
    })
  }

  options
}
