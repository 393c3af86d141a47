// What's saved about organizations, and people's ties to them.
part of state

pub type OrganizationName = Text
  where not it.is_blank() and it.char_count() <= 120, "Enter a name of up to 120 characters."

// If an organization has been listed under several names, the others have the main one's id in
// `same_as`. Ties and applications keep the name that they were given, so it can be separated.
pub data Organization {
  name: OrganizationName,
  same_as: Text? = none,

  // The other names that came with this one when it was linked, and haven't been separated from it.
  brought_ids: List<Text> = [],
}

pub type Nature = board | employee | volunteer | donor | business | family | other
pub type Note = Text where it.char_count() <= 500, "Keep the note to 500 characters."

pub data Correction { by_id: Text, at: Moment, was: Term, reason: Note }

pub data Tie {
  member_id: Text,
  organization_id: Text,
  nature: Nature,
  note: Note,
  term: Term,
  declared_at: Moment,
  corrections: List<Correction> = [],
}

pub data TieIndexes { member: store.Index<Text> }

pub TieIndexes is store.Indexes<Text, Tie> {
  fn add_keys(edit self, _id: Text, tie: Tie) { @member.add(tie.member_id) }
}
