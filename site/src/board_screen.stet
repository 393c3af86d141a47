// The first screen, which lists every application.
import icons { Icon }
import text_search
import widgets/tabs
import ../../src/account
import ../../src/board { Activity, Card, TitleOnly }
import ../../src/hindsight { Hindsight }
import ../../src/quorum
import ../../src/reviews
import ./badges { AwardBadge, DoubtBadge, OutcomeBadge }
import ./headcount { Seats }
import ./layout { Shell }
import ./minimum_form { MinimumDialog }
import ./typed { NameList }
import ./words

table Shelf | label: Str             | when_empty: Str {
  open      | "Open"                 | "There's nothing to discuss right now."
  awaiting  | "Awaiting your ballot" | "No vote awaits your ballot."
  short     | "Too few left"         | "Every open thread that you can see has enough members."
  closed    | "Closed"               | "No thread that you can see has been closed."
}

fn Shelf.holds(self, card: Card) -> Bool {
  match self {
    :open => card.status is :open(_, _)
    :awaiting => card.vote?.awaits_me == true
    :short => card.status is :open(headcount, _) and headcount.is_short
    :closed => card.status is :closed(_, _)
  }
}

view BoardScreen(edit shelf: Shelf = :open, edit search: Text = "") at "/" in Shell {
  live me = await Server.account.me()
  live listed = await Server.board.list()
  live minimum = await Server.quorum.minimum()
  live is_review_due = await Server.reviews.is_due()
  var is_setting_minimum = false

  <title>"Applications"</title>
  <main class="flow">
    <header>
      <hgroup>
        <h1>"Applications"</h1>
        <p>
          "A thread needs at least {@minimum.with_noun("eligible member", "eligible members")}."
        </p>
      </hgroup>
      if @me.allowed.has(:oversee) {
        <button class="ghost" on.click={@is_setting_minimum = true}>"Change the minimum"</button>
      }
      if @me.allowed.has(:open_applications) {
        <a class="button primary" href="/applications/new">
          <Icon name={icons.plus}/>"Open a thread"
        </a>
      }
    </header>
    if @is_review_due {
      <div class="alert primary prompt">
        <span>"Before you read on, please check that you've declared all your ties."</span>
        <a href="/ties">"Review my ties"</a>
      </div>
    }
    <div class="with-aside">
      <Shelves cards={@listed.cards} shelf={edit @shelf} search={edit @search}/>
      <SteppedOut titles={@listed.stepped_out}/>
    </div>
    if @is_setting_minimum {
      <MinimumDialog minimum={@minimum} on.close={@is_setting_minimum = false}/>
    }
  </main>
}

view Shelves(cards: [Card], edit shelf: Shelf, edit search: Text) {
  live shown = cards.filter(card => @shelf.holds(card) and mentions(card, @search.trim()))

  <div class="stack">
    <div class="toolbar">
      <tabs.Tabs
        id="shelves"
        aria-label="Threads"
        items={Shelf.all}
        selected={@shelf}
        on.select={@shelf = value}
      >
        view label(item) {
          count = cards.count(card => item.holds(card))
          "{item.label} "
          <span
            class="badge"
            class.primary={item is :awaiting and count > 0}
            class.danger={item is :short and count > 0}
          >
            "{count}"
          </span>
        }
      </tabs.Tabs>
      <input type="search" aria-label="Search" placeholder="Search" value={edit @search}/>
    </div>
    <tabs.Panel id="shelves">
      if @shown.is_empty() {
        <p class="empty">
          if @search.is_blank() { "{@shelf.when_empty}" } else { "Nothing here matches that." }
        </p>
      }
      <ul class="cards">
        for card in @shown { <ApplicationCard card={card}/> }
      </ul>
    </tabs.Panel>
  </div>
}

fn mentions(card: Card, search: Str) -> Bool {
  ([card.title, card.applicant] + card.partners).any(text => text_search.contains(text, search))
}

view ApplicationCard(card: Card) {
  <li class="card">
    <div class="about">
      <h2><a href="/applications/{card.id}"><bdi>{card.title}</bdi></a></h2>
      <p class="organizations">
        <bdi>{card.applicant}</bdi>
        if not card.partners.is_empty() {
          <span class="muted">" with " <NameList names={card.partners}/></span>
        }
      </p>
      <p class="facts muted">
        if card.amount is some(amount) { <span>{words.dollars(amount)}</span> }
        if card.vote is some(vote) {
          <span class="badge" class.primary={vote.awaits_me}>
            "Vote under way: {words.dollars(vote.amount)}"
          </span>
        }
        if card.award is some(award) { <AwardBadge award={award}/> }
        match card.status {
          :open(_, activity) => <ActivityFacts activity={activity}/>
          :closed(_, hindsight) => <HindsightFacts hindsight={hindsight}/>
        }
      </p>
    </div>
    match card.status {
      :open(headcount, _) => <Seats headcount={headcount}/>
      :closed(outcome, _) => <OutcomeBadge outcome={outcome}/>
    }
  </li>
}

view ActivityFacts(activity: Activity) {
  <span>{activity.posts.with_noun("post", "posts")}</span>
  if activity.marked > 0 {
    <span class="badge warning">"{activity.marked} with a warning"</span>
  }
  if activity.unread > 0 { <span class="badge primary">"{activity.unread} new"</span> }
}

view HindsightFacts(hindsight: Hindsight) {
  if not hindsight.tied.is_empty() {
    <span class="badge warning">"Someone with a tie took part"</span>
  }
  if hindsight.is_short { <span class="badge danger">"Closed with too few"</span> }
  <DoubtBadge hindsight={hindsight}/>
}

view SteppedOut(titles: [TitleOnly]) {
  <aside class="hallway">
    <h2><Icon name={icons.door_closed}/>"You've stepped out of"</h2>
    if titles.is_empty() {
      <p class="muted">"Nothing, going by the ties that you've declared."</p>
    }
    <ul>
      for application in titles {
        <li><a href="/applications/{application.id}"><bdi>{application.title}</bdi></a></li>
      }
    </ul>
    <a href="/ties">"Are your ties up to date?"</a>
  </aside>
}
