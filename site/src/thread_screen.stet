// One application and its discussion, or only its title for someone who has stepped out.
import icons { Icon }
import locale
import ../../src/account
import ../../src/organizations
import ../../src/threads { Thread }
import ../../src/track_record { TrackRecord }
import ./badges { AwardBadge, DoubtBadge, OutcomeBadge }
import ./discussion { Discussion }
import ./headcount { MinimumNote, RollCall, ShortageAlert }
import ./hindsight_alerts { HindsightAlerts }
import ./layout { Shell }
import ./officer_buttons { OfficerButtons }
import ./tie_forms { DeclareDialog }
import ./track_record_panel { TrackRecordPanel }
import ./voting { VotePanel }
import ./words

view ThreadScreen(id: Text) at "/applications/{id}" in Shell {
  live me = await Server.account.me()
  live visit = await Server.threads.visit(id)
  live record = await Server.track_record.for_thread(id)
  live directory = await Server.organizations.list()
  var is_declaring = false

  <main class="flow">
    match @visit {
      :stepped_out(title) => <ClosedDoor title={title}/>
      :admitted(thread) => <Room
        thread={thread}
        record={@record}
        my_id={@me.id}
        is_officer={@me.allowed.has(:oversee)}
        on.declare={@is_declaring = true}
      />
    }
    if @is_declaring {
      <DeclareDialog directory={@directory} on.close={@is_declaring = false}/>
    }
  </main>
}

view ClosedDoor(title: Str) {
  <title>{title}</title>
  <div class="closed-door">
    <Icon name={icons.door_closed} class="door"/>
    <h1><bdi>{title}</bdi></h1>
    <p><strong>"You've stepped out of the room."</strong></p>
    <p class="muted">
      "You have a tie to an organization on this application, so you can't read its thread or post in it. Anything that you posted earlier stays visible to the others, with a warning."
    </p>
    <div class="row">
      <a class="button primary" href="/">"Back to the board"</a>
      <a class="button" href="/ties">"Review my ties"</a>
    </div>
  </div>
}

view Room(thread: Thread, record: TrackRecord?, my_id: Str, is_officer: Bool, on.declare) {
  <title>{thread.title}</title>
  <header>
    <hgroup>
      <h1><bdi>{thread.title}</bdi></h1>
      <p>
        "Opened {locale.moment_date(thread.opened_at)} "
        if thread.outcome is some(outcome) { <OutcomeBadge outcome={outcome}/> }
        if thread.award is some(award) {
          " "
          <AwardBadge award={award}/>
        }
        if thread.stage.hindsight is some(hindsight) {
          " "
          <DoubtBadge hindsight={hindsight}/>
        }
      </p>
    </hgroup>
    if is_officer { <OfficerButtons thread={thread}/> }
    <button on.click={on.declare()}><Icon name={icons.door_open}/>"I have a tie"</button>
  </header>
  <div class="with-aside">
    <div class="stack">
      if thread.outcome is none { <ShortageAlert headcount={thread.stage.headcount}/> }
      if thread.stage.hindsight is some(hindsight) { <HindsightAlerts hindsight={hindsight}/> }
      <MinimumNote stage={thread.stage}/>
      if thread.stage.voting is some(vote) {
        <VotePanel voting={vote} stage={thread.stage} my_id={my_id} is_officer={is_officer}/>
      }
      <Overview thread={thread}/>
      if record is some(shown) { <TrackRecordPanel record={shown}/> }
      <Discussion thread={thread}/>
    </div>
    <RollCall headcount={thread.stage.headcount} is_open={thread.outcome is none}/>
  </div>
}

view Overview(thread: Thread) {
  <div class="card stack">
    <dl class="overview">
      <div><dt>"Applicant"</dt><dd><bdi>{thread.applicant}</bdi></dd></div>
      <div>
        <dt>"Partners"</dt>
        if thread.partners.is_empty() { <dd>"None"</dd> }
        for partner in thread.partners { <dd><bdi>{partner}</bdi></dd> }
      </div>
      if thread.amount is some(amount) {
        <div><dt>"Requested"</dt><dd>{words.dollars(amount)}</dd></div>
      }
    </dl>
    if not thread.summary.is_blank() { <p class="prose">{thread.summary}</p> }
  </div>
}
