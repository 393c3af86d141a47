// Declaring a tie, and correcting one.
import calls
import editing { Draft }
import locale
import time { Date }
import widgets/dialog
import widgets/toasts
import ../../share/refusals
import ../../src/organizations { Organization }
import ../../src/ties { Declaration, Nature, Note, Tie }
import ./layout { Field, FormButtons }
import ./organization_fields { OnePicker }
import ./words

pub view DeclareDialog(directory: [Organization], on.close) {
  var chosen_id: Text? = none
  var is_past = false

  fn declare(nature: Nature, ended: Date?, note: Note) {
    organization_id =
      copy (@chosen_id else fail calls.invalid("Choose an organization from the list."))

    // The message needs its name, so one that's still being added is refused here too.
    name = copy (directory.first_where(it => it.id == organization_id)?.name
      else fail calls.invalid(refusals.not_listed))
    is_blocking = await Server.ties.declare(Declaration { organization_id, nature, ended, note })
    if is_blocking {
      toasts.show("Your tie to {name} is declared, and applies from now.", kind: :success)
    } else {
      toasts.show(
        "Your tie to {name} is declared. It ended over two years ago, so it blocks nothing."
      )
    }

    await on.close()
  }

  <dialog.Dialog aria-label="New tie" on.close={on.close()}>
    // allow(unchecked-edit): This form adds a tie, and replaces nothing.
    <form on.submit={await declare(form)}>
      <h2>"Declare a tie"</h2>
      <OnePicker
        label="Organization"
        directory={directory}
        chosen_id={@chosen_id}
        on.change={@chosen_id = value}
      />
      <label>
        "Kind of tie"
        <select name="nature">
          for nature in Nature.all { <option value={nature}>{words.nature(nature)}</option> }
        </select>
      </label>
      <label><input type="checkbox" checked={edit @is_past}/>"This tie has ended"</label>
      <fieldset name="ended" class="bare">
        if @is_past { <Field label="End date" name="ended" type="date" required/> }
      </fieldset>
      <label>"Note for the officers (optional)" <textarea name="note"></textarea></label>
      <p class="muted">
        "This applies at once. If it's a mistake, an officer has to strike it out for you."
      </p>
      <FormButtons label="Declare" on.cancel={on.close()}/>
    </form>
  </dialog.Dialog>
}

pub view CorrectButton(tie: Tie, may_strike_out: Bool) {
  var is_open = false

  <button
    class="small"
    aria-label="Update {tie.member}'s tie to {tie.organization}"
    on.click={@is_open = true}
  >
    "Update"
  </button>
  if @is_open {
    <dialog.Dialog aria-label="Correction" on.close={@is_open = false}>
      <CorrectionForm tie={tie} may_strike_out={may_strike_out} on.close={@is_open = false}/>
    </dialog.Dialog>
  }
}

view CorrectionForm(tie: Tie, may_strike_out: Bool, on.close) {
  var draft = Draft.of(tie.term)

  <form
    edits={edit @draft}
    key={tie.id}
    on.submit={
      await Server.ties.correct(tie.id, form)
      on.close()
    }
  >
    <h2><bdi>{tie.member}</bdi> "'s tie to " <bdi>{tie.organization}</bdi></h2>
    <TieHistory tie={tie}/>
    <label>
      "This tie"
      <select value={edit @draft}>
        <option value="current">"Is current"</option>
        <option value="ended">"Has ended"</option>
        if may_strike_out or tie.term is :mistaken {
          <option value="mistaken">"Was declared by mistake"</option>
        }
      </select>
    </label>
    if @draft.ended.is_on() {
      <Field label="End date" type="date" value={edit @draft.ended} required/>
    }
    <Field label="Reason, for the record" name="reason"/>
    <FormButtons label="Save" on.cancel={on.close()}/>
  </form>
}

pub view TieHistory(tie: Tie) {
  <div class="history lines muted">
    <small>"Declared {locale.moment_date(tie.declared_at)}." <Quoted remark={tie.note}/></small>
    for i, correction in tie.corrections key i {
      <small>
        "Changed from “{words.term(correction.was)}” by " <bdi>{correction.author}</bdi>
        " on {locale.moment_date(correction.at)}." <Quoted remark={correction.reason}/>
      </small>
    }
  </div>
}

view Quoted(remark: Str) {
  if not remark.is_blank() { " " <bdi>"“{remark}”"</bdi> }
}
