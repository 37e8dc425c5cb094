// The symbols that tie a footnote to the table: *, **, †, ‡, §, (a), [1] and raised digits.
import unicode

// `name` has one spelling for (1), [1] and a raised 1. `size` is the bytes that were typed.
pub data Symbol { name: Text, size: Size }

const raised_digits = "\u{2070}\u{b9}\u{b2}\u{b3}\u{2074}\u{2075}\u{2076}\u{2077}\u{2078}\u{2079}"

fn is_raised(c: Char) -> Bool { raised_digits.chars.has(c) }

fn at_start(text: Str) -> Symbol? {
  first = try text.chars.first()
  if first is '*' | '†' | '‡' | '§' {
    (run, _) = unicode.split_prefix_where(text, c => c == first)
    return Symbol { name: run, size: run.size }
  }

  if first is '(' | '[' {
    inner = try label_before(text[1..], if first == '(' { ")" } else { "]" })
    return Symbol { name: "({inner})", size: inner.size + 2 }
  }

  (raised, _) = unicode.split_prefix_where(text, c => is_raised(c))
  if raised.is_empty() { return none }
  Symbol { name: "({unicode.nfkc(raised)})", size: raised.size }
}

// Returns the one letter, or one or two digits, that come before a closing bracket.
fn label_before(text: Str, closer: Str) -> Str? {
  (digits, _) = unicode.split_prefix_where(text, c => c.is_digit())
  label = if text.get(0) is some(first) and first.is_letter() { text[..1] } else { digits }
  if 1 <= label.size <= 2 and text[label.size..].starts_with(closer) { label } else { none }
}

// If the line begins a footnote, returns its symbol's name and its words.
pub fn begins_footnote(line: Str) -> (Text, Str)? {
  text = unicode.trim(line)
  if label_before(text, ")") is some(label) {
    return ("({label})", unicode.trim(text[label.size + 1..]))
  }

  symbol = try at_start(text)
  words = unicode.trim(text[symbol.size..]).trim_prefix(")").trim_prefix(":").trim_prefix("=")
  (symbol.name, unicode.trim(words))
}

// One symbol as it's typed in the table, or a list such as (a,b).
type Group { names: List<Text>, size: Int }

fn group_at_start(text: Str) -> Group? {
  first = try text.chars.first()
  if is_raised(first) {
    run = unicode.split_prefix_where(text, c => is_raised(c) or c == ',').0.trim_suffix(",")
    return Group { names: run.split(',').filter_map(part => at_start(part)?.name), size: run.size }
  }

  if at_start(text) is some(symbol) { return Group { names: [symbol.name], size: symbol.size } }
  if first is not ('(' | '[') { return none }
  (inner, rest) = unicode.split_prefix_where(
    text[1..],
    c => unicode.is_letter(c) or c.is_digit() or c is ',' | ' ',
  )
  if not rest.starts_with(if first == '(' { ")" } else { "]" }) { return none }
  var names = List<Text>()
  for part in inner.split(',') { names.push((try at_start("({part.trim()})")).name) }
  Group { names, size: inner.size + 2 }
}

// Says whether the text ends as "40 m" does, so that a raised 2 would make it an area.
fn ends_with_length(text: Str) -> Bool {
  (before, unit) = unicode.split_suffix_where(text, c => unicode.is_letter(c))
  ["m", "sqm", "ft"].any(known => unit.equals_no_case_ascii(known))
    and before.trim_end().bytes.last() is some(last)
    and last.is_digit()
}

// Takes the symbols out of the text, and returns their names. A number in round brackets may be
// part of a name, as in "Family (4)", so `is_symbol` is asked about those.
pub fn extract(edit text: Text, is_symbol: fn(Str) -> Bool) -> List<Text> {
  var names = List<Text>(), kept = "", at = 0
  while text[at..].chars.first() is some(next) {
    if group_at_start(text[at..]) is some(group)
        and not (next == '\u{b2}' and ends_with_length(kept))
        and (next != '(' or group.names.any(name => not name[1].is_digit() or is_symbol(name))) {
      at += group.size
      names.extend(group.names)
      kept.push(' ')  // So that "1*5" can't become 15.
    } else {
      at += next.utf8_size()
      kept.push_char(next)
    }
  }

  if not names.is_empty() { text = unicode.words(kept).join(" ") }
  names
}

test "symbols are taken out wherever they stand" {
  var text = "} 120**† --> (a)[2]\u{b9}"
  expect extract(edit text, _ => true) == ["**", "†", "(a)", "(2)", "(1)"]
  expect text == "} 120 -->"
}

test "other brackets, and square meters, aren't symbols" {
  var text = "Suite (sea) (100) 40 m\u{b2}"
  expect extract(edit text, _ => true).is_empty()
}

test "a footnote may set its symbol off in several ways" {
  line = each("(1) text", " 1) text", "[1]: text", "\u{b9}text", "(1) = text")
  expect begins_footnote(line) is some((name, words)) and name == "(1)" and words == "text"
  expect begins_footnote(each("", "1 Jan: 80", "(net) text")) is none
}
