// The first screen, which lists every application.
import icons { Icon }
import locale
import ../../src/account
import ../../src/board { Card, TitleOnly }
import ./layout { Shell }
import ./words

view BoardScreen() at "/" in Shell {
  live me = await Server.account.me()
  live listed = await Server.board.list()

  <title>"Applications"</title>
  <main class="flow">
    <header>
      <hgroup><h1>"Applications"</h1></hgroup>
      if @me.allowed.has(:open_applications) {
        <a class="button primary" href="/applications/new">
          <Icon name={icons.plus}/>"Open a thread"
        </a>
      }
    </header>
    <div class="with-aside">
      <div class="stack">
        if @listed.cards.is_empty() { <p class="empty">"There's nothing to discuss right now."</p> }
        <ul class="cards">
          for card in @listed.cards { <ApplicationCard card={card}/> }
        </ul>
      </div>
      <SteppedOut titles={@listed.stepped_out}/>
    </div>
  </main>
}

view ApplicationCard(card: Card) {
  <li class="card">
    <div class="about">
      <h2><a href="/applications/{card.id}">{card.title}</a></h2>
      <p class="organizations">
        {card.applicant}
        if not card.partners.is_empty() {
          <span class="muted">" with {locale.list(card.partners)}"</span>
        }
      </p>
      <p class="facts muted">
        if card.amount is some(amount) { <span>{words.dollars(amount)}</span> }
      </p>
    </div>
  </li>
}

view SteppedOut(titles: [TitleOnly]) {
  <aside class="hallway">
    <h2><Icon name={icons.door_closed}/>"You've stepped out of"</h2>
    if titles.is_empty() {
      <p class="muted">"Nothing, going by the ties that you've declared."</p>
    }
    <ul>
      for application in titles {
        <li><a href="/applications/{application.id}">{application.title}</a></li>
      }
    </ul>
    <a href="/ties">"Are your ties up to date?"</a>
  </aside>
}
