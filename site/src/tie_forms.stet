// Declaring a tie.
import calls
import time { Date }
import widgets/dialog
import widgets/toasts
import ../../src/organizations { Organization }
import ../../src/ties { Declaration, Nature, Note }
import ./layout { Field, FormButtons }
import ./organization_picker { OrganizationPicker }
import ./words

pub view DeclareDialog(directory: [Organization], on.close) {
  var chosen_ids = List<Text>()
  var is_past = false

  fn declare(nature: Nature, ended: Date?, note: Note) {
    organization_id =
      copy (@chosen_ids.first() else fail calls.invalid("Choose an organization from the list."))
    await Server.ties.declare(Declaration { organization_id, nature, ended, note })
    toasts.show("Your tie is declared, and applies from now.", kind: :success)
    await on.close()
  }

  <dialog.Dialog aria-label="New tie" on.close={on.close()}>
    // allow(unchecked-edit): This form adds a tie, and replaces nothing.
    <form on.submit={await declare(form)}>
      <h2>"Declare a tie"</h2>
      <OrganizationPicker
        label="Organization"
        hint="Type to search. If it isn't listed, you can add it."
        directory={directory}
        chosen_ids={@chosen_ids}
        on.change={@chosen_ids = value[max(0, value.size - 1)..]}
      />
      <label>
        "Kind of tie"
        <select name="nature">
          for nature in Nature.all { <option value={nature}>{words.nature(nature)}</option> }
        </select>
      </label>
      <label><input type="checkbox" checked={edit @is_past}/>"This tie has ended"</label>
      <fieldset name="ended" class="bare">
        if @is_past { <Field label="End date" name="ended" type="date" required/> }
      </fieldset>
      <label>"Note for the officers (optional)" <textarea name="note"></textarea></label>
      <p class="muted">
        "This applies at once. If it's a mistake, an officer has to strike it out for you."
      </p>
      <FormButtons label="Declare" on.cancel={on.close()}/>
    </form>
  </dialog.Dialog>
}
