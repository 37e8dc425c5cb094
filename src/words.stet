// Finds the words in a text, whatever their case.
import unicode

// Returns the runs of letters, in lower case.
pub fn words_of(text: Str) -> List<Text> {
  unicode
    .split_where(text, c => not unicode.is_letter(c))
    .filter(word => not word.is_empty())
    .map(word => word.lower_ascii())
}
