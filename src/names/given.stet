// The names that the user gives, and the reasons for refusing them.
import /src/flock
import ./likeness

const max_name_words = 6
const max_name_characters = 60

pub type Refusal = too_many_hens | repeated_hen | shared_by_child | flawed(Bearer, Flaw)

pub table Bearer | noun: LogLine {
  hen            | "a hen"
  child          | "the child"
}

pub table Flaw | complaint: LogLine {
  blank        | "can't be blank"
  unprintable  | "can't have control characters in it"
  too_long     | "is too long: give at most six words and 60 characters"
}

pub fn Refusal.message(self) -> LogLine {
  match self {
    :too_many_hens => "the valley begins with six hens, so give at most six names"
    :repeated_hen => "no two of the first hens can have the same name"
    :shared_by_child => "the child's name can't be one that's given to a hen"
    :flawed(bearer, flaw) => "{bearer.noun}'s name {flaw.complaint}"
  }
}

// Names that have been accepted, with their spaces tidied.
pub type Given {
  pub readonly hens: List<Text>,  // In the order of `flock.first_hens`.
  pub readonly child: Text?,
}

pub fn Given.new(hens: [Text] = [], child: Str? = none) -> Given {
  if hens.size > flock.first_hens.size { fail Refusal.too_many_hens }

  var given = Given { hens: checked(hens, :hen), child: none }
  if Set.of(given.hens.map(likeness.key)).size < hens.size { fail Refusal.repeated_hen }

  if child is some(typed) {
    name = checked(["{typed}"], :child)[0]
    if given.clashes_with(name) { fail Refusal.shared_by_child }
    given.child = name
  }

  given
}

pub fn Given.without_child(self) -> Given { Given { hens: @hens, child: none } }

// Whether a person or a house of this name could be mistaken for one of the hens, or the child.
pub fn Given.clashes_with(self, name: Str) -> Bool {
  @hens.any(hen => likeness.clash(hen, name))
    or (@child is some(child) and likeness.clash(child, name))
}

fn checked(typed: [Text], bearer: Bearer) -> List<Text> {
  if typed.any(name => name.char_list().any(c => c.is_unsafe_to_print())) {
    fail Refusal.flawed(bearer, :unprintable)
  }

  names = typed.map(name => likeness.tidied(name))
  if names.any(is_too_long) { fail Refusal.flawed(bearer, :too_long) }
  if names.any(name => likeness.key(name).is_blank()) { fail Refusal.flawed(bearer, :blank) }
  names
}

fn is_too_long(name: Str) -> Bool {
  name.words().count() > max_name_words or name.char_count() > max_name_characters
}
