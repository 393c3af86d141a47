// The fields in which an organization is chosen. organization_search.stet says what each offers.
import form_state
import widgets/combobox { Option }
import ../../src/organizations { Organization, OrganizationName }
import ./chip_field { ChipField }
import ./organization_search { Matches, option }

// ## For a tie or an application

// Each choice takes the place of the last. `on.change` is given none if it's taken off.
pub view OnePicker(label: Str, directory: [Organization], chosen_id: Text?, on.change: Text?) {
  <ManyPicker
    label={label}
    hint="Type to search. If it isn't listed, you can add it."
    directory={directory}
    chosen_ids={if chosen_id is some(id) { [id] } else { [] }}
    on.change={on.change(value.last())}
  />
}

// `on.change` is given all the ids that are now chosen, with the latest last.
pub view ManyPicker(
  label: Str,
  hint: Str,
  directory: [Organization],
  chosen_ids: [Text],
  on.change: List<Text>,
) {
  var typed = ""
  live chosen = selection(directory, chosen_ids, on.change: on.change(value))
  live matches = organization_search.to_pick(directory, @typed)
  live offers = @matches.options + offer_to_add(@matches, @typed)

  // A name that's already chosen is only offered to someone who types it again.
  live options = @offers.filter(it => it == @matches.meant or not @chosen.options.has(it))
  live list = combobox.choices(@options, on.pick: choose(value))

  fn choose(picked: Option) {
    @typed = ""
    @chosen.add(picked)
  }

  fn choose_typed_name() {
    meant = copy (@matches.meant else return @list.start_over())
    @list.close()
    choose(meant)
  }

  <div class="picker">
    <span>{label}</span>
    <ChipField
      label={label}
      chips={@chosen.options}
      typed={edit @typed}
      list={@list}
      no_options="Type a name to search for it, or to add it."
      on.enter={choose_typed_name()}
      on.remove={@chosen.remove(value)}
    />
    <small class="muted">
      if @typed.is_blank() {
        "{hint}"
      } else {
        "“" <bdi>{@typed}</bdi> "” isn't chosen yet. Pick it from the list, or clear the field."
      }
    </small>
  </div>
}

// ## Adding a name from a picker

// Until a new organization has an id, this and its name stand in for one. So it has its place in
// the choice at once, and the server refuses a form that's sent too soon.
const new_prefix = "new:"

fn new_name(id: Str) -> OrganizationName? { OrganizationName.of(try id.strip_prefix(new_prefix)) }

fn offer_to_add(matches: Matches, typed: Str) -> List<Option> {
  name = OrganizationName.of(typed.trim()) else return []
  if matches.has_typed_name() { return [] }
  [Option { value: "{new_prefix}{name}", label: "Add “{name}” as a new organization" }]
}

// What's chosen in a picker. Choosing a new name adds it to the directory.
helper selection(directory: [Organization], ids: [Text], on.change: List<Text>) {
  var latest_ids = List<Text>()  // The choice may change while a name is being added.
  pub live options = ids.filter_map(it => option_for(directory, it))

  pub fn add(picked: Option) {
    if @options.has(picked) { return }
    change_to(@options + [picked])
    if new_name(picked.value) is some(name) { add_to_directory(name) }
  }

  pub fn remove(position: Int) { change_to(@options[..position] + @options[position + 1..]) }

  fn change_to(kept: [Option]) {
    @latest_ids = kept.map(it => it.value)
    on.change(@latest_ids)
  }

  action add_to_directory(name: OrganizationName) {
    overlap if running

    added_id = await Server.organizations.add(name) catch error {
      @latest_ids.retain(it => new_name(it) != name)
      await on.change(@latest_ids)
      fail error
    }

    @latest_ids = @latest_ids.map(it => if new_name(it) == name { copy added_id } else { copy it })
    await on.change(@latest_ids)
  }
}

fn option_for(directory: [Organization], id: Str) -> Option? {
  if new_name(id) is some(name) { return Option { value: id, label: name } }
  directory.first_where(it => it.id == id).map(it => option(it))
}

// ## For a link

// Gives a form its `other_id`. Unlike a picker, it adds no name, since a link joins two that are
// listed. So it's Stet's own field, where Enter sends the form once it has a name just as it's
// listed. A picker takes one Enter to choose, and another to send.
pub view LinkField(form_id: Str, organization: Organization, directory: [Organization]) {
  var typed = ""
  live matches = organization_search.to_link(directory, organization.id, @typed)

  // The field only knows a name as it's listed, so Enter puts that in place of another spelling.
  fn respell(key: KeyEvent) {
    if @matches.meant?.label == @typed or not @matches.has_typed_name() { return }
    key.prevent_default()
    if @matches.meant is some(listed) { await form_state.enter(form_id, "other_id", listed.label) }
  }

  <label on.keydown.enter={await respell(event)}>
    "It's another name for"
    <combobox.SearchableSelect
      name="other_id"
      options={@matches.options}
      on.search={@typed = value}
      on.change={@typed = value}
      required
    />
  </label>
}
