// What's saved about applications and their threads.
part of state

pub type Title = Text
  where not it.is_blank() and it.char_count() <= 120, "Enter a title of up to 120 characters."

// The part of an application that decides who is shut out of it.
pub data Application { title: Title, applicant_id: Text, partner_ids: List<Text> }

pub fn Application.organization_ids(self) -> List<Text> { [@applicant_id] + @partner_ids }

pub type Summary = Text where it.char_count() <= 5_000, "Keep the summary to 5,000 characters."
pub type Dollars = Int where it > 0, "Enter a whole number of dollars, above zero."

// The first two come only from a vote. Referring leaves the decision to the foundation's trustees.
pub type Outcome = recommended | declined | withdrawn | referred

// The rest of an application. Its thread is open until it has an outcome.
pub data Dossier {
  summary: Summary,
  amount: Dollars?,  // what was requested
  opened_at: Moment,
  outcome: Outcome? = none,
  award: Dollars? = none,
} where award is none or outcome is some(:recommended)

pub type PostText = Text
  where not it.is_blank() and it.char_count() <= 5_000, "Write a post of up to 5,000 characters."

// Someone whom a closing counted as eligible, or else who closed the thread.
pub data Decider { id: Text, name: Text, is_counted: Bool }

// The record of a closing, with the members' names as they were then.
pub data Minute {
  outcome: Outcome,
  eligible: List<Text>,
  stepped_out: List<Text>,
  minimum: Int,
  deciders: List<Decider>? = none,  // The first release didn't save these.
  poll: Poll? = none,               // if a vote closed the thread
}

// An edit has the names of the organizations that it put on the application, and took off.
//
// `edited` and `edited_amount` are one note, and older data needs both. The first release saved
// `edited` with no amounts, and a case that has been saved can't be given more values. So write
// either by `Content.of_edit`. The page draws both with one view, EditNote.
pub type Content =
  | post(PostText)
  | edited(added: List<Text>, removed: List<Text>)
  | closed(Minute)
  | reopened
  | edited_amount(added: List<Text>, removed: List<Text>, was: Dollars?, became: Dollars?)
  | vote_called(amount: Dollars, wait_ends: Moment)
  | vote_canceled(poll: Poll, is_by_edit: Bool)

pub fn Content.of_edit(
  take added: List<Text>,
  take removed: List<Text>,
  was: Dollars?,
  became: Dollars?,
) -> Content {
  if was == became { :edited(added, removed) } else { :edited_amount(added, removed, was, became) }
}

// One item in a thread.
pub data Entry { author_id: Text, at: Moment, content: Content }
