// The names of buildings and holders: what may be stored, what may be sent, and when two names are
// one holder's. A name is free text, and is stored just as it was typed.
import unicode

// ## What may be stored

// This can't be made stricter, or a row that's older than the new rule wouldn't load.
pub type Name = Line<200>

// `longest` is how many characters may be typed. Only accents that are typed apart can take a name
// past 200.
type Line<longest> = Text
  where is_line(it) and fits(it, longest),
    "must be 1 to 200 characters, on one line: control characters and direction marks aren't allowed"

fn fits(text: Str, longest: Int) -> Bool {
  typed = text.char_count()
  typed <= 200 or (typed <= longest and could_spell_name(text))
}

fn is_line(text: Str) -> Bool {
  not unicode.trim(text).is_empty() and not text.chars.any(char => char.is_unsafe_to_print())
}

// ## What may be sent

// The name of a new building, or of a new request's holder.
pub type NewName = Name where not visible_words(it).is_empty(), "can't look blank"

// The holder that a locksmith gives at an issue. It's only compared with the stored name, so with
// its accents typed apart, it may be longer.
pub type NameAtIssue = Line<800> where not visible_words(it).is_empty(), "can't look blank"

// What a search may ask for. It's often pasted, so only what shows of it has to be like a name.
pub type SoughtName = Text
  where is_searchable(it),
    "must be 1 to 200 characters, with no control characters but tabs and line breaks"

fn is_searchable(text: Str) -> Bool {
  shown = visible_words(text)
  not unicode.trim(text).is_empty()
    and could_spell_name(shown)
    and not shown.chars.any(char => char.is_unsafe_to_print())
}

// Unicode spells a character as four at most, and NFC joins them again, except for a few marks.
fn could_spell_name(text: Str) -> Bool {
  text.char_count() <= 4 * 200
    and unicode.nfc(text).char_list().count(char => not is_mark(char)) <= 200
}

fn is_mark(char: Char) -> Bool { unicode.category(char) is :nonspacing_mark | :spacing_mark }

const blank_braille = '\u{2800}'

// What a reader sees of a name: its words, with one plain space between each two.
fn visible_words(name: Str) -> Text {
  var shown = ""
  for char in name.chars {
    if not unicode.is_default_ignorable(char) { shown.push_char(char) }
  }

  words = unicode.split_where(shown, char => char.is_space() or char == blank_braille)
  words.filter(word => not word.is_empty()).join(" ")
}

// ## When two names are one holder's

// There are two comparisons, because the costly mistake differs. An issue and a retirement decide
// who gets a key, so they mustn't take two people for one. A search only shows rows, and mustn't
// miss a key that someone still has.

// For an issue and a retirement. It ignores only how an accent or a Hangul letter was typed, so
// "Di" and "di" are two holders.
pub fn strict_form(holder: Str) -> Text { unicode.nfc(holder) }

const dot_above = '\u{307}'
const curly_apostrophes: List<Text> = ["\u{2019}", "\u{2018}", "\u{2bc}"]

// For a search. It also ignores case, spacing, what doesn't show and the shape of an apostrophe.
pub fn search_form(holder: Str) -> Text {
  var folded = unicode.nfd(unicode.name_key(visible_words(holder)))

  // This comes after the case is folded, since that turns ŉ into ʼn.
  for curly in curly_apostrophes { folded = folded.replace(curly, "'") }

  // Turkish pairs I with ı, and İ with i, so all four have to be one letter.
  unicode.nfc(folded.replace("ı", "i").replace("i{dot_above}", "i"))
}

// Whether a search for `wanted` should give a row of `holder`'s. None asks for everyone's.
pub spec fn is_sought(holder: Str, wanted: SoughtName?) -> Bool {
  if wanted is some(name) { search_form(holder) == search_form(name) }
}
