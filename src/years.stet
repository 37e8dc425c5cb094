// Finds the year in a title or in a season's name.
import unicode
import ./page { Line }
import ./words { punctuation }

// A date may have any year of four digits. Among other words, only these numbers pass for one.
pub fn is_likely(number: Int) -> Bool { 2000 <= number <= 2099 }

// In a title, a year has to be a word of its own, and any word like "2026-27" puts it in doubt.
pub fn in_title(lines: [Line]) -> Int? {
  words = lines.flat_map(line => unicode.words(line.text))
  if words.any(word => word.starts_with("20") and word.chars.any(c => is_link(c))) { return none }
  only_year(words.filter_map(word => word.trim_chars(punctuation).parse_digits(10)), words)
}

// In a name, it may be part of a word, as in "FY2028".
pub fn in_name(name: Str) -> Int? {
  numbers = unicode.split_where(name, c => not c.is_digit()).filter_map(digits => digits.to_int())
  only_year(numbers, unicode.words(name))
}

// Returns the year among the words' numbers, if there's just one. "2027/28" doesn't count, since it
// doesn't say where the year turns.
fn only_year(numbers: [Int], words: [Str]) -> Int? {
  [year] = Set.of(numbers.filter(number => is_likely(number))).keys() else return none
  if is_joined_to_next(year, words.join("")) { none } else { year }
}

// Says whether a text with no spaces has the next year after this one, as "2027/28" does.
fn is_joined_to_next(year: Int, text: Str) -> Bool {
  next = "{year + 1}"
  parts = unicode.split_where(text.replace("'", ""), c => is_link(c))
  for at in 1..parts.size {
    if parts[at - 1].ends_with("{year}")
        and (parts[at].starts_with(next) or parts[at].starts_with(next[2..])) {
      return true
    }
  }

  false
}

fn is_link(c: Char) -> Bool { c is '/' | '-' | '–' | '—' }
