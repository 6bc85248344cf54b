// Which spellings are one name, and which of them is kept. Players and bands follow the same rule.
import unicode

// It isn't empty, and doesn't begin with a space.
pub spec fn is_name(text: [u8]) -> Bool { text.size > 0 and not text[0].is_space() }

// Capitals, extra spaces, unseen marks and the curl of a quotation mark don't tell names apart.
pub fn is_same_name(one: Str, other: Str) -> Bool { key_of(one) == key_of(other) }

// Names that were saved earlier may not be tidy, so spaces are evened out here too.
fn key_of(name: Str) -> Text {
  var seen = ""
  for letter in name.chars {
    if not unicode.is_default_ignorable(letter) { seen.push_char(letter) }
  }

  unicode.name_key(uncurled(tidy(seen)))
}

// Stray spaces can't be seen on the page, so they mustn't make two people of one. An unseen mark is
// dropped where it would be an initial, and kept elsewhere, since some scripts and emoji need them.
pub fn tidy(name: Str) -> Text {
  claim result.is_empty() or is_name(result)

  var tidied = "", is_in_word = false
  for letter in unicode.trim(name).chars {
    if letter.is_space() {
      is_in_word = false
    } else if is_in_word or not unicode.is_default_ignorable(letter) {
      if not is_in_word and not tidied.is_empty() { tidied.push(' ') }
      tidied.push_char(letter)
      is_in_word = true
    }
  }

  tidied
}

// A phone types curly quotation marks where a laptop types straight ones.
pub fn uncurled(name: Str) -> Text {
  name.replace("‘", "'").replace("’", "'").replace("“", `"`).replace("”", `"`)
}

// The name as it's spelled among those that are known, if it's one of them.
pub fn find_name(name: Str, known: [Text]) -> Text? {
  spelling = known_spelling(name, known)
  if known.has(spelling) { spelling } else { none }
}

// A name that isn't known is left as it was typed.
pub fn known_spelling(typed: Str, known: [Text]) -> Text {
  if known.has(typed) { typed } else { first_spelling(typed, known) }
}

fn first_spelling(typed: Str, known: [Text]) -> Text {
  wanted = key_of(typed)
  known.first_where(name => key_of(name) == wanted) else typed
}

// What a correction does to one of its names in every stint. A scene that was saved earlier may
// have several spellings of that name, and all of them change.
pub data Respelling { from: List<Text> = [], to: Text = "" }

// A name has only one spelling, so a change of capitals or quotes always reaches every stint.
// Another name does so only if `renames` is true.
pub fn Respelling.of(former: Str, typed: Str, known: [Text], renames: Bool) -> Respelling {
  if not renames and not is_same_name(former, typed) { return Respelling {} }
  Respelling {
    from: known.filter(name => is_same_name(name, former)),
    to: corrected_spelling(former, typed, known),
  }
}

pub fn Respelling.apply(self, edit name: Text) {
  if @from.has(name) { name = @to }
}

// Taking a name that someone else has makes one person of the two. Otherwise a name is spelled as
// it has been retyped, or else as it was first entered.
fn corrected_spelling(former: Str, typed: Str, known: [Text]) -> Text {
  if not is_same_name(former, typed) { return known_spelling(typed, known) }
  if typed == former { first_spelling(typed, known) } else { typed }
}
