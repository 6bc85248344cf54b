// Small pieces of English that the page's sentences share.
import ./spelling { is_name, uncurled }

pub fn listed(names: [Text]) -> Text {
  if names.size < 2 { return names.join("") }
  "{names[..names.size - 1].join(", ")} and {names[names.size - 1]}"
}

expect listed(["Ann"]) == "Ann"
expect listed(["Ann", "Bo", "Cy"]) == "Ann, Bo and Cy"

pub fn possessive(name: Str) -> Text {
  if name.ends_with("s") { "{name}'" } else { "{name}'s" }
}

pub spec fn is_first_name_of(text: [u8], name: [u8]) -> Bool {
  not text.has(' ') and (text == name or (text + " ").is_prefix_of(name))
}

// The first letter of each word, however many bytes that letter takes.
pub spec fn are_initials_of(text: [u8], name: [u8]) -> Bool {
  text == name.word_list().flat_map(word => first_letter_of(word))
}

spec fn first_letter_of(word: [u8]) -> [u8] {
  if word.size == 0 { [] } else { word[..min(utf8_width(word[0]), word.size)] }
}

pub fn first_name(name: Str) -> Text {
  claim is_first_name_of(result, name)
  claim if is_name(name) { result.size > 0 }

  name.cut(' ').0
}

pub fn initials(name: Str) -> Text {
  claim are_initials_of(result, name)
  claim if is_name(name) { result.size > 0 }

  var found = ""
  for word in name.words() { found.add(first_letter(word)) }
  found
}

fn first_letter(word: Str) -> Text {
  claim result == first_letter_of(word)

  for letter in word.chars { return "{letter}" }
  ""
}

expect initials("Émile de Roca") == "ÉdR"

pub fn shortened(name: Str, most: Int) -> Text {
  if name.char_count() <= most { name } else { "{first_letters(name, most - 1)}…" }
}

expect shortened("Motörhead", 9) == "Motörhead"
expect shortened("Motörhead", 5) == "Motö…"

// A name that fits under a figure, and tells apart two bandmates with the same first name.
pub fn stage_name(name: Str, lineup: [Text]) -> Text {
  first = uncurled(first_name(name))
  is_shared = lineup.any(other => other != name and uncurled(first_name(other)) == first)
  shortened(if is_shared { name.cut_last(' ').1 else name } else { first_name(name) }, 8)
}

expect stage_name("Cy Hart", ["Cy Hart", "Bo Hart"]) == "Cy"
expect stage_name("Cy Hart", ["Cy Hart", "Cy Moss"]) == "Hart"

fn first_letters(text: Str, count: Int) -> Text {
  var start = ""
  for letter in text.chars {
    if start.char_count() == count { break }
    start.push_char(letter)
  }

  start
}

pub fn length_of_time(months: Int) -> Text {
  years = (months / 12).with_noun("year", "years")
  rest = (months % 12).with_noun("month", "months")
  if months < 12 { rest } else if months % 12 == 0 { years } else { "{years} {rest}" }
}

expect [1, 12, 26].map(length_of_time) == ["1 month", "1 year", "2 years 2 months"]
