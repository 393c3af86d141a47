// The officers' form for an application.
import editing { Draft }
import router
import ../../src/account
import ../../src/applications { Details }
import ../../src/organizations { Organization }
import ../../src/quorum
import ../../src/votes
import ./headcount { Seats }
import ./layout { AskBeforeLeaving, Field, FormButtons, Shell }
import ./organization_fields { ManyPicker, OnePicker }
import ./typed { NameList }

view NewApplication() at "/applications/new" in Shell {
  live me = await Server.account.me()
  live directory = await Server.organizations.list()

  <title>"Open a thread"</title>
  <main class="flow narrow">
    <h1>"Open a thread"</h1>
    if @me.allowed.has(:open_applications) {
      <OpeningForm directory={@directory}/>
    } else {
      <p class="empty">"Only the secretary can open a thread."</p>
    }
  </main>
}

view OpeningForm(directory: [Organization]) {
  var draft = Draft<Details>.blank()

  <form
    edits={edit @draft}
    key={1}
    on.submit={
      id = await Server.applications.open(form)
      router.push("/applications/{id}")
    }
  >
    <ApplicationFields details={edit @draft} directory={directory}/>
    <FormButtons label="Open the thread" on.cancel={router.push("/")}/>
  </form>
}

view EditApplication(id: Text) at "/applications/{id}/edit" in Shell {
  live saved = await Server.applications.for_editing(id)
  live directory = await Server.organizations.list()
  live has_vote = await Server.votes.is_under_way(id)
  var draft = Draft.of(@saved)

  <title>"Edit the application"</title>
  <main class="flow narrow">
    <h1>"Edit the application"</h1>
    <AskBeforeLeaving form_id="application"/>
    <form
      id="application"
      edits={edit @draft}
      key={id}
      data-never-store=""
      on.submit={
        await Server.applications.update(id, form)
        router.push("/applications/{id}")
      }
    >
      <ApplicationFields details={edit @draft} directory={@directory}/>
      <Removals saved={@saved} draft={@draft} directory={@directory}/>
      if @has_vote {
        <p class="alert warning" role="status">
          "A vote is under way. Saving any change cancels it."
        </p>
      }
      <FormButtons label="Save" on.cancel={router.push("/applications/{id}")}/>
    </form>
  </main>
}

view ApplicationFields(edit details: Draft<Details>, directory: [Organization]) {
  live applicant_id = @details.applicant_id.text()
  live partner_ids = @details.partner_ids.value() else []

  <div>
    <Field label="Title" value={edit @details.title} required/>
    <small class="muted">"Everyone sees the title, even those who have to step out."</small>
  </div>
  <OnePicker
    label="Applicant"
    directory={directory}
    chosen_id={@applicant_id}
    on.change={@details.applicant_id.set(value else "")}
  />
  <ManyPicker
    label="Partners"
    hint="A tie to a partner counts just as a tie to the applicant does."
    directory={directory}
    chosen_ids={@partner_ids}
    on.change={@details.partner_ids.set(value)}
  />
  if not @applicant_id.is_empty() {
    <Preview applicant_id={@applicant_id} partner_ids={@partner_ids}/>
  }
  <Field label="Dollars requested (optional)" inputmode="numeric" value={edit @details.amount}/>
  <label>"Summary" <textarea rows="5" value={edit @details.summary}></textarea></label>
}

// This goes by what's saved now, which may list an organization that another officer has just
// added.
view Removals(saved: Details, draft: Draft<Details>, directory: [Organization]) {
  live kept_ids = [draft.applicant_id.text()] + (draft.partner_ids.value() else [])
  live removed = ([saved.applicant_id] + saved.partner_ids)
    .filter(id => not @kept_ids.has(id))
    .filter_map(id => directory.first_where(it => it.id == id)?.name)

  if not @removed.is_empty() {
    <p class="alert warning" role="status">
      <span>"Saving this takes " <NameList names={@removed}/> " off the application."</span>
    </p>
  }
}

view Preview(applicant_id: Text, partner_ids: List<Text>) {
  live preview = Server.quorum.preview(applicant_id, partner_ids)

  if @preview is some(left) {
    leaving = left.seats.filter(seat => not seat.is_eligible).map(seat => seat.name)
    <div class="card row" role="status">
      <Seats headcount={left}/>
      <p><NameList names={leaving}/> " would step out."</p>
    </div>
  }
}
