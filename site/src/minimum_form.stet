// Changing how many eligible members a thread needs.
import editing { Draft }
import widgets/dialog
import ../../src/quorum { Minimum }
import ./layout { Field, FormButtons }

pub view MinimumDialog(minimum: Minimum, on.close) {
  var draft = Draft.of(minimum)

  <dialog.Dialog aria-label="The minimum" on.close={on.close()}>
    <form
      edits={edit @draft}
      key={1}
      on.submit={
        await Server.quorum.set_minimum(form)
        on.close()
      }
    >
      <h2>"The minimum"</h2>
      <Field
        label="Eligible members needed"
        inputmode="numeric"
        value={edit @draft}
        required
        autofocus
      />
      <p class="muted">
        "A thread with fewer gets a warning. The chair counts, and the secretary doesn't."
      </p>
      <FormButtons label="Save" on.cancel={on.close()}/>
    </form>
  </dialog.Dialog>
}
