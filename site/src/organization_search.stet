// Finding the organization that someone has typed, for the fields in organization_fields.stet.
//
// In every field, a listed name that's typed in any spelling is offered first, and it's the only
// one that Enter alone may choose. What else is offered differs on purpose, as `to_pick` and
// `to_link` say.
import text_search
import widgets/combobox { Option }
import ../../share/names
import ../../src/organizations { Organization }

pub type Matches {
  typed: Text,
  pub readonly options: List<Option>,
  pub readonly meant: Option?,  // the one that Enter takes, which is none if that would be a guess
}

// Puts the name that was typed first, and then any others that the text fits.
fn Matches.new(take found: List<Option>, typed: Str) -> Matches {
  if typed.is_blank() { return Matches { typed, options: found, meant: none } }
  meant = names.find_meant(found.map(it => it.label), typed).map(at => copy found[at])
  options = found.sorted_by(it => (it != meant, not names.are_same(it.label, typed)))
  Matches { typed, options, meant }
}

// Returns whether the text is a spelling of one of these names, or of several.
pub fn Matches.has_typed_name(self) -> Bool { @options.any(it => names.are_same(it.label, @typed)) }

// For a tie or an application, which keeps whichever name it's given. Someone who misses a name
// there will add it again, so this has every name that shares a word, with the closest first.
pub fn to_pick(directory: [Organization], typed: Str) -> Matches {
  if typed.is_blank() { return Matches(directory.map(it => option(it)), typed) }
  var similar = List<(Int, Option)>()
  for organization in directory {
    shared = names.shared_words(organization.name, typed)
    if shared > 0 { similar.push((shared, option(organization))) }
  }

  similar.sort_by(((shared, _)) => -shared)
  Matches(similar.map(((_, found)) => found), typed)
}

// For linking one organization to another, so its own names are left out. A link leads to a main
// name, so only those are suggested, and only if they contain the text. A linked name can still be
// typed in full, and stands for its main one.
pub fn to_link(directory: [Organization], own_id: Str, typed: Str) -> Matches {
  found = directory
    .filter(it => (it.same_as else it.id) != own_id)
    .filter(
      it => (it.same_as is none and text_search.contains(it.name, typed))
        or (not typed.is_blank() and names.are_same(it.name, typed))
    )
    .map(it => option(it))
  Matches(found, typed)
}

pub fn option(organization: Organization) -> Option {
  Option { value: organization.id, label: organization.name }
}
