// The text that a graph is imported from. Each line is `CLIP NEXT`, `CLIP NEXT TIMES` or just
// `CLIP`.
import ./credit { ClipId, Weight }

pub data Link { to: ClipId, weight: Weight }
pub data Line { clip: ClipId, link: Link? }

pub table Mistake | message: LogLine {
  bad_clip        | "a clip must be a whole number from 0 to 9223372036854775807"
  bad_times       | "TIMES must be a whole number from 1 to 9223372036854775807"
  too_many_words  | "expected CLIP, CLIP NEXT or CLIP NEXT TIMES"
  bare_cr         | "a line must end with LF or CR LF, and not with CR alone"
}

// Returns none for a blank line or a comment.
pub fn parse(text: [u8]) -> Line? {
  // This would pass for a space, and make one line of several.
  if text.trim().has('\r') { fail Mistake.bare_cr }

  var words = text.words()
  first = try words.next()
  if first.starts_with("#") { return none }

  clip = parse_clip(first)
  second = words.next() else return Line { clip, link: none }
  to = parse_clip(second)
  weight = if words.next() is some(third) { parse_times(third) } else { 1 }
  if words.next() is not none { fail Mistake.too_many_words }
  Line { clip, link: Link { to, weight } }
}

fn parse_clip(word: [u8]) -> ClipId { word.parse_digits(10) else fail Mistake.bad_clip }

fn parse_times(word: [u8]) -> Weight {
  number = word.parse_digits(10) else fail Mistake.bad_times
  Weight.of(number) else fail Mistake.bad_times
}

expect parse("7") == Line { clip: 7, link: none }
expect parse(" 7\t0 ") == Line { clip: 7, link: Link { to: 0, weight: 1 } }
expect parse("7 8 30") == Line { clip: 7, link: Link { to: 8, weight: 30 } }
expect parse("# 7 8") is none and parse(" ") is none
expect parse("-7 8") fails :bad_clip
expect parse("7 9223372036854775808") fails :bad_clip
expect parse("7 8 0") fails :bad_times
expect parse("7 8 9 10") fails :too_many_words
