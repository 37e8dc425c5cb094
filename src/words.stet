// Finds the words in a text, whatever their case. "Stop sale" is just another way to say "closed".
import unicode

// What may cling to a word in a title.
pub const punctuation = ascii_set("().,:;*")

// Returns the text in lower case, with single spaces and one spelling for a closure.
fn plain(text: Str) -> Text {
  spaced = unicode.words(text.lower_ascii()).join(" ")
  spaced.replace("stop sale", "closed").replace("stop-sale", "closed")
}

// Returns the runs of letters, in lower case.
pub fn words_of(text: Str) -> List<Text> {
  unicode
    .split_where(plain(text), c => not unicode.is_letter(c))
    .filter(word => not word.is_empty())
    .map(word => Text(word))
}

pub fn is_closure(text: Str) -> Bool { plain(text) == "closed" }

// Says whether the text says "closed", "stop sale" or "per person".
pub fn states_condition(text: Str) -> Bool {
  spaced = " {words_of(text).join(" ")} "
  spaced.contains(" closed ") or spaced.contains(" per person ")
}

// Returns what follows some whole words, in lower case, or none if the text doesn't have them.
pub fn after_phrase(text: Str, phrase: Str) -> Text? {
  lower = plain(text)
  parts = lower.split_text(phrase)
  for at in 1..parts.size {
    neighbors = [parts[at - 1].chars.last(), parts[at].chars.first()]
    if not neighbors.any(c => c is some(next) and unicode.is_letter(next)) {
      return parts[at..].join(phrase)
    }
  }

  none
}

// Returns what follows the key in "Key: value" or "Key value".
pub fn value_of(key: Str, text: Str) -> Str? {
  (word, rest) = unicode.split_prefix_where(text, c => unicode.is_letter(c))
  if not word.equals_no_case_ascii(key) { return none }
  unicode.trim(unicode.trim(rest).trim_prefix(":"))
}
