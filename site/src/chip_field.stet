// A field with a list of options under it, and a chip for each that has been chosen. It takes the
// place of combobox.MultiSelect, whose Enter always takes the first option.
import page
import widgets/combobox { Option }

// `on.enter` hears an Enter on typed text, unless the arrows have moved to an option. `on.remove`
// is given a chip's position.
pub view ChipField(
  label: Str,
  chips: [Option],
  edit typed: Text,
  list: combobox.choices<Option>,
  no_options: Str,
  on.enter,
  on.remove: Int,
) {
  var id = page.uuid()

  // The keys move along the chips, and past the last one is the field.
  fn focus(position: Int) {
    Window.focus(
      if position < chips.size { "chip-{@id}-{max(0, position)}" } else { "field-{@id}" }
    )
  }

  fn remove(position: Int) {
    Window.focus("field-{@id}")
    on.remove(position)
  }

  fn press_in_field(key: KeyEvent) {
    is_on_option = list.is_showing and list.active is not none
    match key.key {
      "Enter" if not is_on_option and not @typed.is_empty() => {
        key.prevent_default()
        on.enter()
      }
      "Backspace" if @typed.is_empty() and not key.repeat and not chips.is_empty() =>
        remove(chips.size - 1)
      "ArrowLeft" if key.selection == (0, 0) => focus(chips.size - 1)
      else => _ = list.press(key)
    }
  }

  fn press_on_chip(key: KeyEvent, position: Int) {
    match key.key {
      "ArrowLeft" => focus(position - 1)
      "ArrowRight" => focus(position + 1)
      "Backspace" | "Delete" => remove(position)
      else => return
    }

    key.prevent_default()
  }

  <div class="multi-select">
    for position, chip in chips key chip.value {
      <span class="chip">
        <span><bdi>{chip.label}</bdi></span>
        <button
          type="button"
          id="chip-{@id}-{position}"
          class="chip-remove"
          tabindex="-1"
          aria-label="Remove: {chip.label}"
          on.click={remove(position)}
          on.keydown={press_on_chip(event, position)}
        >
          "×"
        </button>
      </span>
    }

    // Text that's typed but not chosen would be left out unnoticed, so the pattern stops the form.
    <input
      id="field-{@id}"
      role="combobox"
      autocomplete="off"
      pattern=" *"
      aria-label={label}
      aria-autocomplete="list"
      aria-expanded={list.is_showing}
      aria-controls={list.id}
      aria-activedescendant={list.active_id}
      value={edit @typed}
      on.input={list.start_over()}
      on.click={list.start_over()}
      on.keydown={press_in_field(event)}
      on.blur={list.close()}
    />
    <combobox.Listbox list={list} no_options={no_options}>
      view row(offer) { {offer.label} }
    </combobox.Listbox>
  </div>
}
