// Plays generated histories on the real exports and on a plain model of the rules in README.md and
// NOTES.md. Many claims only cover a call that succeeds, and none covers a panic, so this also
// checks which calls go through.
import calls { Edit, Seen }
import time { Date }
import server/backend { Tx }
import server/saved_state
import ./applications { Details }
import ./ballots { Motion }
import ./board
import ./hindsight { Hindsight, Recount }
import ./organizations
import ./outcomes
import ./quorum
import ./roles { Role }
import ./state { Ballot, Choice, Outcome, Poll, State, Tally }
import ./terms { Term }
import ./threads
import ./ties
import ./track_record { Line, TrackRecord }
import ./votes
import ./support/dates { day, ended }
import ./support/stored { thread_in }

table Who | role: Role {
  ann     | :member
  bo      | :member
  dee     | :chair
  sam     | :secretary
}

type Org = choir | clinic | library | pantry | zoo
type Topic = concert | meals

// Everything happens on the first of a month, and these are on each side of the two limits.
table Span     | months: Int {
  zero         | 0
  quarter      | 3
  over_quarter | 4
  two_years    | 24
  longer       | 25
}

type Minimum = Int where 1 <= it <= 3
type Award = Int where 1 <= it <= 3
type Ending = current | ended(ago: Span) | mistaken

type Action =
  | declare(Org, ago: Span?)
  | correct(tie: u8, Ending)
  | link(Org, Org)
  | separate(Org)
  | relist(Topic, applicant: Org, partner: Org)
  | post(Topic)
  | read(Topic)
  | close(Topic)
  | reopen(Topic)
  | call(Topic, Award, has_wait: Bool)
  | vote(Topic, Choice)
  | cancel(Topic)
  | end(Topic)
  | bo_comes_or_goes
  | set_minimum(Minimum)
  | wait(Span)

type History = List<(Who, Action)> where 30 <= it.size <= 60

// ## The model

data ModelTie {
  who: Who,
  org: Org,
  end_month: Int?,
  is_struck: Bool = false,
  officers_month: Int? = none,
}

data ModelEntry { who: Who, month: Int, is_post: Bool, readers: List<Who>, earlier_ties: Int }

// A wait is 30 days, so it's over once the month has changed.
data ModelVote { award: Award, minimum: Int, wait_month: Int?, ballots: Map<Who, Choice> = Map() }

data ModelClosing { who: Who, month: Int, eligible: List<Who>, minimum: Int, vote: ModelVote? }

data ModelThread {
  listed: List<Org>,
  is_closed: Bool = false,
  closings: List<ModelClosing> = [],
  entries: List<ModelEntry> = [],
  vote: ModelVote? = none,
  polls: List<Poll> = [],  // of the votes that are over
}

data Model {
  month: Int = 0,
  has_bo_left: Bool = false,
  minimum: Int = 3,
  minimum_change: (Who, Int)? = none,                   // who changed it, and from what
  links: List<Org?> = List.filled(Org.all.size, none),  // what each name was linked to
  ties: List<ModelTie> = [],
  threads: List<ModelThread> = [
    ModelThread { listed: [:choir] },
    ModelThread { listed: [:pantry, :clinic] },
  ],
}

fn Model.main_name(self, org: Org) -> Org {
  if @links[Int(org)] is some(next) { @main_name(next) } else { org }
}

// Returns the position of the first tie that shuts them out in that month.
fn Model.first_tie(self, who: Who, orgs: [Org], month: Int) -> Int? {
  @ties.find_where(tie => {
    tie.who == who
      and not tie.is_struck
      and month <= (tie.end_month else month) + 24
      and orgs.any(org => @main_name(org) == @main_name(tie.org))
  })
}

fn Model.has_tie(self, who: Who, orgs: [Org], month: Int) -> Bool {
  @first_tie(who, orgs, month) is not none
}

fn Model.eligible(self, topic: Topic) -> List<Who> {
  serving: List<Who> = if @has_bo_left { [:ann, :dee] } else { [:ann, :bo, :dee] }
  serving.filter(it => not @has_tie(it, @threads[Int(topic)].listed, @month))
}

fn ModelVote.tally(self, voters: [Who]) -> Tally {
  Tally {
    yes: voters.count(it => @ballots.get(it) == :yes),
    no: voters.count(it => @ballots.get(it) == :no),
    abstain: voters.count(it => @ballots.get(it) == :abstain),
  }
}

fn ModelVote.has_enough(self, voters: [Who]) -> Bool {
  voters.count(it => @ballots.has(it)) >= @minimum
}

fn ModelVote.passes(self, voters: [Who]) -> Bool { @tally(voters).yes > @tally(voters).no }

fn Model.poll(self, topic: Topic) -> Poll? {
  thread = @threads[Int(topic)]
  vote = try thread.vote
  cast = vote.ballots.map((who, choice) => Ballot {
    voter_id: who.name,
    name: who.name,
    choice,
    bar: if @has_tie(who, thread.listed, @month) {
      :tied
    } else if who is :bo and @has_bo_left {
      :left
    } else {
      none
    },
  })

  Poll { amount: vote.award, ballots: cast, tally: vote.tally(@eligible(topic)) }
}

// Returns the outcome and the award that a thread's heading shows.
fn ModelThread.heading(self) -> (Outcome?, Int?) {
  if not @is_closed { return (none, none) }
  closing = @closings.last() else panic("it's closed")
  vote = closing.vote else return (:withdrawn, none)
  if vote.passes(closing.eligible) { (:recommended, vote.award) } else { (:declined, none) }
}

fn ModelClosing.recount(self, tied: [Who]) -> Recount? {
  vote = try @vote
  left = @eligible.filter(it => not tied.has(it))
  if vote.tally(left) == vote.tally(@eligible) { return none }
  Recount {
    tally: vote.tally(left),
    doubt: if not vote.has_enough(left) {
      :under_minimum
    } else if vote.passes(left) != vote.passes(@eligible) {
      :other_outcome
    } else {
      none
    },
  }
}

// Whoever is shut out now would have been at the closing too, since ties have no start date.
fn Model.hindsight(self, topic: Topic) -> Hindsight? {
  thread = @threads[Int(topic)]
  if not thread.is_closed { return none }
  closing = try thread.closings.last()
  tied = Who.all
    .filter(it => closing.eligible.has(it) or it == closing.who)
    .filter(it => @has_tie(it, thread.listed, closing.month))
  Hindsight {
    tied: tied.map(it => Text(it.name)),
    minimum: closing.minimum,
    is_short: closing.eligible.count(it => not tied.has(it)) < closing.minimum,
    recount: closing.recount(tied),
  }
}

// Returns the applicant's other applications that someone may read, with the newest first.
fn Model.others(self, who: Who, topic: Topic) -> List<Topic> {
  applicant = @main_name(@threads[Int(topic)].listed[0])
  Topic.all.reversed().filter(other => {
    listed = @threads[Int(other)].listed
    other != topic and @main_name(listed[0]) == applicant and not @has_tie(who, listed, @month)
  })
}

fn Model.is_impartial(self, who: Who, orgs: [Org]) -> Bool {
  who.role != :member and not @has_tie(who, orgs, @month)
}

fn Model.allows(self, who: Who, action: Action) -> Bool {
  match action {
    :declare(_, _) | :read(_) | :wait(_) | :bo_comes_or_goes => true
    :set_minimum(_) => who.role != :member
    :correct(number, ending) =>
      not @ties.is_empty() and @may_correct(who, @ties[Int(number) % @ties.size], ending)
    :link(org, other) => @is_impartial(who, [org, other]) and @main_name(org) != @main_name(other)
    :separate(org) => @is_impartial(who, [org])
    :relist(topic, applicant, partner) => @is_impartial(who, @threads[Int(topic)].listed)
      and applicant != partner
      and not @threads[Int(topic)].is_closed
    :post(topic) =>
      not @has_tie(who, @threads[Int(topic)].listed, @month) and not @threads[Int(topic)].is_closed
    :close(topic) | :reopen(topic) => @is_impartial(who, @threads[Int(topic)].listed)
      and @threads[Int(topic)].is_closed == (action is :reopen(_))
      and @threads[Int(topic)].vote is none
    :call(topic, _, _) => @allows(who, :close(topic)) and @eligible(topic).size >= @minimum
    :vote(topic, _) => @threads[Int(topic)].vote is not none and @eligible(topic).has(who)
    :cancel(topic) =>
      @is_impartial(who, @threads[Int(topic)].listed) and @threads[Int(topic)].vote is not none
    :end(topic) => @is_impartial(who, @threads[Int(topic)].listed)
      and @threads[Int(topic)].vote is some(vote)
      and vote.has_enough(@eligible(topic))
      and (vote.wait_month != @month or @eligible(topic).all(it => vote.ballots.has(it)))
  }
}

fn Model.may_correct(self, who: Who, tie: ModelTie, ending: Ending) -> Bool {
  if tie.who != who { return @is_impartial(who, [tie.org]) }
  if ending is :ended(ago)
      and tie.officers_month is some(earliest)
      and @month - ago.months < earliest {
    return false
  }

  if tie.is_struck { return true }
  match ending {
    :current => true
    :ended(ago) => ago.months <= 3 or tie.end_month is some(end) and @month - ago.months >= end
    :mistaken => false
  }
}

fn Model.apply(edit self, who: Who, action: Action) {
  match action {
    :declare(org, ago) =>
      @ties.push(ModelTie { who, org, end_month: ago.map(it => @month - it.months) })
    :correct(number, ending) => {
      index = Int(number) % @ties.size
      was = copy @ties[index]
      @ties[index].is_struck = ending is :mistaken
      @ties[index].end_month = if ending is :ended(ago) { @month - ago.months } else { none }
      if who != was.who and ending is :ended(_) and @ties[index] != was {
        @ties[index].officers_month = @ties[index].end_month
      }
    }
    :link(org, other) => @links[Int(@main_name(org))] = @main_name(other)
    :separate(org) => @links[Int(org)] = none
    :relist(topic, applicant, partner) => if @threads[Int(topic)].listed != [applicant, partner] {
      had_vote = @threads[Int(topic)].vote is not none
      @stop_vote(topic)
      @threads[Int(topic)].listed = [applicant, partner]
      if had_vote { @add_entry(who, topic) }
      @add_entry(who, topic)
    }
    :post(topic) => @add_entry(who, topic, is_post: true)
    :read(topic) => if not @has_tie(who, @threads[Int(topic)].listed, @month) {
      for edit entry in @threads[Int(topic)].entries { entry.readers.push(who) }
    }
    :close(topic) | :end(topic) => {
      vote = copy @threads[Int(topic)].vote
      minimum = vote?.minimum else @minimum
      closing = ModelClosing { who, month: @month, eligible: @eligible(topic), minimum, vote }
      @stop_vote(topic)
      @threads[Int(topic)].is_closed = true
      @threads[Int(topic)].closings.push(closing)
      @add_entry(who, topic)
    }
    :reopen(topic) => {
      @threads[Int(topic)].is_closed = false
      @add_entry(who, topic)
    }
    :call(topic, award, has_wait) => {
      wait_month = if has_wait { some(@month) } else { none }
      @threads[Int(topic)].vote = ModelVote { award, minimum: @minimum, wait_month }
      @add_entry(who, topic)
    }
    :vote(topic, choice) => if edit @threads[Int(topic)].vote is some(vote) {
      vote.ballots[who] = choice
    }
    :cancel(topic) => {
      @stop_vote(topic)
      @add_entry(who, topic)
    }
    :bo_comes_or_goes => @has_bo_left = not @has_bo_left
    :set_minimum(minimum) => if minimum != @minimum {
      @minimum_change = (who, @minimum)
      @minimum = minimum
    }
    :wait(span) => @month += span.months
  }
}

fn Model.stop_vote(edit self, topic: Topic) {
  poll = @poll(topic) else return
  @threads[Int(topic)].polls.push(poll)
  @threads[Int(topic)].vote = none
}

fn Model.add_entry(edit self, who: Who, topic: Topic, is_post: Bool = false) {
  @threads[Int(topic)].entries.push(ModelEntry {
    who,
    month: @month,
    is_post,
    readers: [who],
    earlier_ties: @ties.size,
  })
}

// ## The real thing

fn first_state() -> State {
  var db = State {}
  for who in Who.all {
    db.people.insert(who.name, state.Person { name: who.name, role: who.role, standing: :serving })
  }

  for org in Org.all {
    db.organizations.insert(org.name, state.Organization { name: org.name })
  }

  var tx = saved_state.fake_tx("sam", first_of(0).start_of_day())
  for index, thread in (Model {}).threads {
    _ = applications.open(
      backend.fake_user("sam"),
      edit db,
      edit tx,
      details(Topic.all[index], thread.listed),
    )
  }

  db
}

fn first_of(month: Int) -> Date { day("2027-03-01").plus_months(month) else panic("past 9999") }
fn id_of(db: State, topic: Topic) -> Text { db.applications.all().keys()[Int(topic)] }

fn details(topic: Topic, listed: [Org]) -> Details {
  Details {
    title: topic.name,
    applicant_id: listed[0].name,
    partner_ids: listed[1..].map(org => Text(org.name)),
  }
}

// These three give what an up-to-date screen would send, even for someone who couldn't see it.
fn seen_org(db: State, org: Org) -> Seen<organizations.Organization> {
  Seen.of(organizations.Organization {
    id: org.name,
    name: org.name,
    same_as: db.organizations.get(org.name)?.same_as,
  })
}

fn seen_stage(db: State, topic: Topic, now: Moment) -> Seen<threads.Stage> {
  Seen.of(thread_in(db, id_of(db, topic), now).stage)
}

fn seen_motion(db: State, topic: Topic, now: Moment) -> Seen<Motion> {
  no_vote = Motion { application_id: id_of(db, topic), vote_id: "" }
  Seen.of(seen_stage(db, topic, now).value.voting?.motion else no_vote)
}

fn perform(edit db: State, edit tx: Tx, model: Model, action: Action) {
  user = backend.fake_user(tx.user_id)
  match action {
    :declare(org, ago) => {
      ended = ago.map(it => first_of(model.month - it.months))
      _ = ties.declare(user, edit db, edit tx, ties.Declaration {
        organization_id: org.name,
        nature: :board,
        ended,
      })
    }
    :correct(number, ending) => {
      saved = db.ties.all().to_list()
      if saved.is_empty() { fail calls.not_found() }
      (id, tie) = saved[Int(number) % saved.size]
      term: Term = match ending {
        :current => :current
        :ended(ago) => :ended(first_of(model.month - ago.months))
        :mistaken => :mistaken
      }

      _ = ties.correct(user, edit db, edit tx, id, Edit.of(tie.term, term), "")
    }
    :link(org, other) => organizations.link(user, edit db, edit tx, seen_org(db, org), other.name)
    :separate(org) => organizations.separate(user, edit db, edit tx, seen_org(db, org))
    :relist(topic, applicant, partner) => {
      was = details(topic, model.threads[Int(topic)].listed)
      change = Edit.of(was, details(topic, [applicant, partner]))
      _ = applications.update(user, edit db, edit tx, id_of(db, topic), change)
    }
    :post(topic) => threads.post(user, edit db, edit tx, id_of(db, topic), "A thought.")
    :read(topic) => threads.mark_read(user, edit db, edit tx, id_of(db, topic), 99)
    :close(topic) =>
      outcomes.close(user, edit db, edit tx, seen_stage(db, topic, tx.now), :withdrawn)
    :reopen(topic) => outcomes.reopen(user, edit db, edit tx, seen_stage(db, topic, tx.now))
    :call(topic, award, has_wait) =>
      votes.call(user, edit db, edit tx, id_of(db, topic), award, if has_wait { 30 } else { 0 })
    :vote(topic, choice) =>
      votes.cast(user, edit db, edit tx, seen_motion(db, topic, tx.now), choice)
    :cancel(topic) => votes.cancel(user, edit db, edit tx, seen_motion(db, topic, tx.now))
    :end(topic) => outcomes.end_vote(user, edit db, edit tx, seen_stage(db, topic, tx.now))
    :bo_comes_or_goes => _ = db.people.update("bo", bo => {
      bo.standing = if model.has_bo_left { :serving } else { :left }
    })
    :set_minimum(minimum) =>
      _ = quorum.set_minimum(user, edit db, edit tx, Edit.of(db.minimum, minimum))
    :wait(_) => {}
  }
}

// ## Comparing them

fn expected_warnings(
  db: State,
  model: Model,
  entry: ModelEntry,
  listed: [Org],
) -> List<threads.Warning> {
  positions = Set.of(listed.filter_map(org => model.first_tie(entry.who, [org], entry.month)))
  var warnings = List<threads.Warning>()
  for position, tie in db.ties.all().values() {
    if not positions.has(position) { continue }
    warnings.push(threads.Warning {
      organization: model.ties[position].org.name,
      declared_at: tie.declared_at,
      is_late: position >= entry.earlier_ties,
    })
  }

  warnings
}

fn expected_record(db: State, model: Model, who: Who, topic: Topic) -> TrackRecord? {
  if model.has_tie(who, model.threads[Int(topic)].listed, model.month) { return none }
  lines = model.others(who, topic).map(other => {
    (outcome, award) = model.threads[Int(other)].heading()
    Line {
      id: id_of(db, other),
      title: other.name,
      opened_at: first_of(0).start_of_day(),
      amount: none,
      outcome,
      award,
      is_in_doubt: model.hindsight(other)?.recount?.doubt is not none,
    }
  })

  TrackRecord { lines, total: lines.filter_map(it => it.award).sum() }
}

fn expect_same_view(db: State, model: Model, who: Who, topic: Topic, now: Moment) {
  (user, id, expected) = (backend.fake_user(who.name), id_of(db, topic), model.threads[Int(topic)])
  (visit, listed) = (threads.visit(user, db, now, id), board.list(user, db, now))
  card = listed.cards.first_where(it => it.id == id)
  status = card?.status
  is_out = model.has_tie(who, expected.listed, model.month)
  expect listed.stepped_out.any(it => it.id == id) == is_out
  expect track_record.for_thread(user, db, now, id) == expected_record(db, model, who, topic)
  if is_out {
    expect visit == :stepped_out(topic.name) and status is none
    return
  }

  :admitted(thread) = visit else panic("they're shut out")
  expect thread.entries.map(it => it.author) == expected.entries.map(it => Text(it.who.name))
  expect thread.entries.map(it => it.warnings.sorted_by(warning => warning.declared_at))
    == expected.entries.map(it => expected_warnings(db, model, it, expected.listed))

  headcount = thread.stage.headcount
  left = model.eligible(topic)
  expect headcount.seats.filter(it => it.is_eligible).map(it => it.name)
    == left.map(it => Text(it.name))
  expect (headcount.eligible, headcount.is_short) == (left.size, left.size < model.minimum)
  expect thread.stage.minimum_change.map(it => (it.author, it.was))
    == if expected.is_closed {
      none
    } else {
      model.minimum_change.map(((by, was)) => (Text(by.name), was))
    }

  activity = board.Activity {
    posts: expected.entries.count(it => it.is_post),
    marked: expected.entries.count(
      it => it.is_post and model.has_tie(it.who, expected.listed, it.month)
    ),
    unread: expected.entries.count(it => not it.readers.has(who)),
  }

  expect thread.stage.hindsight == model.hindsight(topic)
  if (thread.outcome, model.hindsight(topic)) is (some(outcome), some(told)) {
    expect status == board.Status.closed(outcome, told)
  } else {
    expect status == board.Status.open(headcount, activity)
  }

  expect (thread.outcome, thread.award) == expected.heading() and card?.award == thread.award
  expect thread.stage.voting?.poll == model.poll(topic)
  awaited = expected.vote.map(vote => left.filter(it => not vote.ballots.has(it)))
  expect thread.stage.voting?.awaited == awaited.map(all => all.map(it => Text(it.name)))
  expect card?.vote?.amount == expected.vote?.award
  expect card?.vote?.awaits_me == awaited.map(it => it.has(who))
  expect expected.polls == thread.entries.filter_map(entry => match entry.content {
    :vote_canceled(poll, _) => some(poll)
    :closed(minute) => minute.poll
    else => none
  })
}

// The chair can decide from an older screen just when it shows what a new one would.
fn expect_stale_is_refused(
  older: threads.Visit,
  db: State,
  model: Model,
  topic: Topic,
  now: Moment,
) {
  :admitted(shown) = older else return
  (user, seen) = (backend.fake_user("dee"), Seen.of(shown.stage))
  var trial = copy db, tx = saved_state.fake_tx("dee", now + 1ms)
  is_accepted = {
    if shown.stage.voting is not none {
      outcomes.end_vote(user, edit trial, edit tx, seen)
    } else if shown.outcome is none {
      outcomes.close(user, edit trial, edit tx, seen, :withdrawn)
    } else {
      outcomes.reopen(user, edit trial, edit tx, seen)
    }

    true
  } catch _ {
    false
  }

  is_ready = shown.stage.voting is none or model.allows(:dee, :end(topic))
  expect is_accepted == (is_ready and threads.visit(user, db, now, shown.stage.id) == older)
}

fn expect_agreement(history: [(Who, Action)]) {
  var db = first_state(), model = Model {}, screens = List<threads.Visit>()
  for step, (who, action) in history {
    is_allowed = model.allows(who, action)
    (before, model_before) = (copy db, copy model)
    if is_allowed { model.apply(who, action) }

    now = first_of(model.month).start_of_day() + 15h + 1s * step
    var tx = saved_state.fake_tx(who.name, now)
    if is_allowed {
      perform(edit db, edit tx, model_before, action)

      // The model's people have no accounts, which the rules would ask for if one of them changed.
      if action is not :bo_comes_or_goes { saved_state.run_rules(before, db, edit tx) }
      expect tx.broken_rule is none
    } else {
      expect perform(edit db, edit tx, model_before, action) fails _
    }

    for reader in Who.all {
      for topic in Topic.all { expect_same_view(db, model, reader, topic, now) }
    }

    for i, older in screens { expect_stale_is_refused(older, db, model, Topic.all[i], now) }
    screens = Topic.all.map(it => threads.visit(backend.fake_user("dee"), db, now, id_of(db, it)))
  }
}

test "the exports agree with a plain model, after each step of any history" (history: History) {
  set_time_limit(2m)
  expect_agreement(history)
}

// A whole history seldom gets to the end of a vote, so each round here calls one and tries to end
// it, with anything at all before that and after it.
data Round {
  minimum: Minimum,
  has_wait: Bool,
  choices: (Choice?, Choice?, Choice?),
  during: (Who, Action),
  after: (Who, Action),
  late_tie: (Who, Span?),
}

type Rounds = List<Round> where 2 <= it.size <= 4

test "they agree about votes, and about ties that come to light after one" (
  rounds: Rounds,
  has_one_applicant: Bool,
) {
  set_time_limit(2m)
  var history = List<(Who, Action)>()
  if has_one_applicant { history.push((:sam, :link(:choir, :pantry))) }
  for number, round in rounds {
    (ann, bo, dee) = round.choices
    history.push((:sam, :set_minimum(round.minimum)))
    history.push((:sam, :call(:meals, 2, round.has_wait)))
    for (who, choice) in [(Who.ann, ann), (Who.bo, bo), (Who.dee, dee)] {
      if choice is some(cast) { history.push((who, :vote(:meals, cast))) }
    }

    history.extend([round.during, (:sam, :end(:meals)), round.after])
    history.push((round.late_tie.0, :declare(:clinic, round.late_tie.1)))
    history.extend([(:sam, :correct(u8(number), :mistaken)), (:sam, :reopen(:meals))])
  }

  expect_agreement(history)
}

// A whole history seldom has links upon links, so these have nothing else. They begin with links as
// the first release saved them, which count as made to the name that they lead to.
test "separating a name cuts its own link, and no other" (
  saved: List<Org>,
  steps: List<(Org, Org?)>,
) {
  var db = first_state(), model = Model {}
  for org in saved.filter(it => it != :zoo) {
    db.organizations.put(org.name, state.Organization { name: org.name, same_as: "zoo" })
    model.links[Int(org)] = :zoo
  }

  var tx = saved_state.fake_tx("sam", first_of(0).start_of_day())
  for (org, other) in steps {
    action: Action = if other is some(target) { :link(org, target) } else { :separate(org) }
    if not model.allows(:sam, action) { continue }
    perform(edit db, edit tx, model, action)
    model.apply(:sam, action)
    expect Org.all.map(it => db.main_id(it.name))
      == Org.all.map(it => Text(model.main_name(it).name))
  }
}

// Nor does a whole history often correct one tie many times. This one is the chair's own.
test "a tie's corrections are allowed just when the model says" (steps: List<(Who, Ending)>) {
  var db = first_state(), model = Model {}
  corrections = steps.map(((who, ending)) => (who, Action.correct(0, ending)))
  for (who, action) in [(Who.dee, Action.declare(:zoo, none))] + corrections {
    var tx = saved_state.fake_tx(who.name, first_of(0).start_of_day() + 15h)
    if model.allows(who, action) {
      perform(edit db, edit tx, model, action)
      model.apply(who, action)
    } else {
      expect perform(edit db, edit tx, model, action) fails _
    }
  }
}
