// Reads what's typed as words to cut, or says why it can't be cut.
import unicode

pub const most_lines = 3
pub const longest_line = 16
pub const alphabet = "ABCDEFGHIJKLMNOPQRSTUVWXYZÁÉÍÓÚÜÑ0123456789 ¡!¿?&-.♥".chars.list()

pub type Words { pub readonly lines: List<List<Char>> }
  claim @lines.size <= 3
  claim every line in @lines { 1 <= line.size <= 16 }

// In reading order, with a space for each line break.
pub fn Words.characters(self) -> List<Char> {
  var all = List<Char>()
  for i, line in @lines {
    if i > 0 { all.push(' ') }
    all.extend(line)
  }

  all
}

// A line's number is its place in the box, where empty lines show too.
pub type Trouble =
  | strangers(List<Text>)
  | too_many_lines(count: Int)
  | long_line(number: Int, length: Int)

// If there's trouble, there are no words.
pub data Reading { words: Words, trouble: Trouble? }

pub fn read(typed: Str) -> Reading {
  claim result.trouble is none or result.words.lines.is_empty()

  var lines = List<List<Char>>(), strangers = Set<Text>(), too_long: Trouble? = none
  for i, typed_line in unicode.nfc(typed).lines() {
    var line = List<Char>()
    for character in unicode.graphemes(unicode.trim_where(typed_line, c => c == ' ')) {
      if capital_of(character) is some(capital) {
        line.push(capital)
      } else {
        strangers.add(character)
      }
    }

    if line.size > longest_line {
      if too_long is none { too_long = :long_line(i + 1, line.size) }
    } else if not line.is_empty() {
      lines.push(line)
    }
  }

  if not strangers.is_empty() { return refusal(:strangers(strangers.keys())) }
  if too_long is some(trouble) { return refusal(trouble) }
  if lines.size > most_lines { return refusal(:too_many_lines(lines.size)) }
  Reading { words: Words { lines }, trouble: none }
}

fn refusal(take trouble: Trouble) -> Reading { Reading { words: Words { lines: [] }, trouble } }

// Unicode's own capitals would let in others, such as ß for SS.
fn capital_of(character: Str) -> Char? {
  // A phone's keyboard types the red heart, and may follow either with a code for how to draw it.
  codes = character.chars.list()
  if codes is ['♥' | '\u{2764}'] | ['♥' | '\u{2764}', '\u{fe0e}' | '\u{fe0f}'] { return '♥' }
  [typed] = codes else return none
  alphabet.first_where(capital => typed == capital or typed == unicode.lower_char(capital))
}

const most_named = 8

pub fn Trouble.message(self) -> Text {
  match self {
    :strangers(found) => {
      var names = found[..min(found.size, most_named)].map(name_of)
      if found.size > most_named { names.push("{found.size - most_named} more") }
      last = names.pop() else panic("this trouble has a character to name")
      "You can't cut {if names.is_empty() { last } else { "{names.join(", ")} or {last}" }}."
    }
    :too_many_lines(count) => "There are {count} lines, and the most is {most_lines}."
    :long_line(number, length) =>
      "Line {number} has {length} characters, and the most is {longest_line}."
  }
}

// One that can't be seen is described.
fn name_of(character: Text) -> Text {
  [only] = character.chars.list() else return "“{character}”"
  if only == '\t' { return "a tab" }
  is_unseen = unicode.trim(character).is_empty()
    or unicode.is_default_ignorable(only)
    or not unicode.is_printable(only)
  if is_unseen { "the unseen U+{Int(only).hex(4).upper_ascii()}" } else { "“{character}”" }
}
