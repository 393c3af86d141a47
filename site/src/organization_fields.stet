// The fields in which an organization is chosen. organization_search.stet says what each offers.
import form_state
import page
import widgets/combobox { Option }
import ../../src/organizations { Organization, OrganizationName }
import ./organization_search { Matches, option }

// Until a new organization has an id, this and its name stand in for one. So it has its place in
// the choice at once, and the server refuses a form that's sent too soon.
const new_prefix = "new:"

// `on.change` is given all the ids that are now chosen.
pub view OrganizationPicker(
  label: Str,
  hint: Str,
  directory: [Organization],
  chosen_ids: [Text],
  on.change: List<Text>,
) {
  var id = page.uuid()
  var typed = ""
  var latest_ids = List<Text>()  // The choice may change while a name is being added.
  live chosen = chosen_ids.filter_map(it => option_for(directory, it))
  live matches = organization_search.to_pick(directory, @typed)
  live offers = @matches.options + offer_to_add(@matches, @typed)

  // A name that's already chosen is only offered to someone who types it again.
  live options = @offers.filter(it => it == @matches.meant or not @chosen.has(it))
  live list = combobox.choices(@options, on.pick: choose(value))

  fn choose(picked: Option) {
    @typed = ""
    if @chosen.has(picked) { return }
    set_chosen(@chosen + [picked])
    if new_name(picked.value) is some(name) { add(name) }
  }

  fn set_chosen(kept: [Option]) {
    @latest_ids = kept.map(it => it.value)
    on.change(@latest_ids)
  }

  action add(name: OrganizationName) {
    overlap if running

    added_id = await Server.organizations.add(name) catch error {
      @latest_ids.retain(it => new_name(it) != name)
      await on.change(@latest_ids)
      fail error
    }

    @latest_ids = @latest_ids.map(it => if new_name(it) == name { copy added_id } else { copy it })
    await on.change(@latest_ids)
  }

  // The keys move along the chips, and past the last one is the field.
  fn focus(position: Int) {
    Window.focus(
      if position < @chosen.size { "chip-{@id}-{max(0, position)}" } else { "field-{@id}" }
    )
  }

  fn remove(position: Int) {
    Window.focus("field-{@id}")
    set_chosen(@chosen[..position] + @chosen[position + 1..])
  }

  fn press_in_field(key: KeyEvent) {
    is_on_option = @list.is_showing and @list.active is not none
    match key.key {
      "Enter" if not is_on_option and not @typed.is_empty() => {
        key.prevent_default()
        typed_name = copy (@matches.meant else return @list.start_over())
        @list.close()
        choose(typed_name)
      }
      "Backspace" if @typed.is_empty() and not key.repeat and not @chosen.is_empty() =>
        remove(@chosen.size - 1)
      "ArrowLeft" if key.selection == (0, 0) => focus(@chosen.size - 1)
      else => _ = @list.press(key)
    }
  }

  fn press_on_chip(key: KeyEvent, position: Int) {
    match key.key {
      "ArrowLeft" => focus(position - 1)
      "ArrowRight" => focus(position + 1)
      "Backspace" | "Delete" => remove(position)
      else => return
    }

    key.prevent_default()
  }

  <div class="picker">
    <span>{label}</span>

    // This isn't a combobox.MultiSelect, whose Enter always takes the first option.
    <div class="multi-select">
      for position, picked in @chosen key picked.value {
        <span class="chip">
          <span><bdi>{picked.label}</bdi></span>
          <button
            type="button"
            id="chip-{@id}-{position}"
            class="chip-remove"
            tabindex="-1"
            aria-label="Remove: {picked.label}"
            on.click={remove(position)}
            on.keydown={press_on_chip(event, position)}
          >
            "×"
          </button>
        </span>
      }

      // A name that's typed but not chosen would be left out unnoticed, so the pattern stops the
      // form.
      <input
        id="field-{@id}"
        role="combobox"
        autocomplete="off"
        pattern=" *"
        aria-label={label}
        aria-autocomplete="list"
        aria-expanded={@list.is_showing}
        aria-controls={@list.id}
        aria-activedescendant={@list.active_id}
        value={edit @typed}
        on.input={@list.start_over()}
        on.click={@list.start_over()}
        on.keydown={press_in_field(event)}
        on.blur={@list.close()}
      />
      <combobox.Listbox list={@list} no_options="Type a name to search for it, or to add it.">
        view row(offer) { {offer.label} }
      </combobox.Listbox>
    </div>
    <small class="muted">
      if @typed.is_blank() {
        "{hint}"
      } else {
        "“" <bdi>{@typed}</bdi> "” isn't chosen yet. Pick it from the list, or clear the field."
      }
    </small>
  </div>
}

fn new_name(id: Str) -> OrganizationName? { OrganizationName.of(try id.strip_prefix(new_prefix)) }

fn option_for(directory: [Organization], id: Str) -> Option? {
  if new_name(id) is some(name) { return Option { value: id, label: name } }
  directory.first_where(it => it.id == id).map(it => option(it))
}

fn offer_to_add(matches: Matches, typed: Str) -> List<Option> {
  name = OrganizationName.of(typed.trim()) else return []
  if matches.has_typed_name() { return [] }
  [Option { value: "{new_prefix}{name}", label: "Add “{name}” as a new organization" }]
}

// Gives a form its `other_id`. Unlike a picker, it adds no name, since a link joins two that are
// listed. So it's Stet's own field, where Enter sends the form once it has a name just as it's
// listed. A picker takes one Enter to choose, and another to send.
pub view LinkField(form_id: Str, organization: Organization, directory: [Organization]) {
  var typed = ""
  live matches = organization_search.to_link(directory, organization.id, @typed)

  // The field only knows a name as it's listed, so Enter puts that in place of another spelling.
  fn respell(key: KeyEvent) {
    if @matches.meant?.label == @typed or not @matches.has_typed_name() { return }
    key.prevent_default()
    if @matches.meant is some(listed) { await form_state.enter(form_id, "other_id", listed.label) }
  }

  <label on.keydown.enter={await respell(event)}>
    "It's another name for"
    <combobox.SearchableSelect
      name="other_id"
      options={@matches.options}
      on.search={@typed = value}
      on.change={@typed = value}
      required
    />
  </label>
}
