// The words that claims use about the State. None of this runs.
part of state

// Only claims can call these three, so they need no Admission.
pub spec fn State.saved_dossier(self, id: Str) -> Dossier? {
  (try @dossiers.row(id)).read(private_rows.read_as(id))
}

pub spec fn State.saved_entry(self, id: Str, entry_id: Str) -> Entry? {
  (try @entries.row((id, entry_id))).read(private_rows.read_as(id))
}

pub spec fn State.saved_vote(self, id: Str) -> Vote? {
  (try @votes.row(id)).read(private_rows.read_as(id))
}

// The ids of everything in a thread, oldest first.
pub spec fn State.entry_ids(self, id: Str) -> [Text] {
  @entries.keys_in(:under(id)).map(key => key.1)
}

// Whether this entry, in this application's thread, is all that has changed in any thread.
pub spec fn State.has_added(self, before: State, id: Str, entry: Entry) -> Bool {
  any entry_id: Text {
    before.entries.row((id, entry_id)) is none
      and @saved_entry(id, entry_id) == entry
      and @entries.differs_only_at(before.entries, (id, entry_id))
  }
}

// Whether this thread has gained this entry, among any others.
pub spec fn State.has_gained(self, before: State, id: Str, entry: Entry) -> Bool {
  any entry_id: Text {
    before.entries.row((id, entry_id)) is none and @saved_entry(id, entry_id) == entry
  }
}

// `main_id` follows just one link. With a chain of two, a tie under the first name would miss an
// application under the last.
pub spec fn State.has_direct_links(self) -> Bool {
  every id: Text {
    if @organizations.row(id)?.same_as is some(main_id) {
      @organizations.row(main_id) is some(main) and main.same_as is none
    }
  }
}

pub proof fn starts_with_direct_links() { claim State {}.has_direct_links() }

// Names that are joined by links, in any number of steps, are therefore one organization.
pub proof fn linked_names_agree(db: State, id: Str) {
  require db.has_direct_links()

  claim if db.organizations.row(id)?.same_as is some(other_id) {
    db.main_id(id) == db.main_id(other_id)
  }
}
