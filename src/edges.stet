// The text that a graph is imported from. Each line is `CLIP NEXT`, `CLIP NEXT TIMES` or just
// `CLIP`. Each line of its seeds is `CLIP WEIGHT` or just `CLIP`, and each line of a ranking's
// adjustments is `CLIP PERCENT`.
import ./credit { ClipId, Percent, SeedWeight, Weight }

pub data Link { to: ClipId, weight: Weight }
pub data Line { clip: ClipId, link: Link? }
pub data Seed { clip: ClipId, weight: SeedWeight }
pub data Adjustment { clip: ClipId, percent: Percent }

pub table Mistake | message: LogLine {
  bad_clip        | "a clip must be a whole number from 0 to 9223372036854775807"
  bad_times       | "TIMES must be a whole number from 1 to 9223372036854775807"
  too_many_words  | "expected CLIP, CLIP NEXT or CLIP NEXT TIMES"
  bad_weight      | "WEIGHT must be a whole number from 0 to 9223372036854775807"
  long_seed       | "expected CLIP or CLIP WEIGHT"
  bad_percent     | "PERCENT must be a whole number from 0 to 1000"
  not_two_words   | "expected CLIP PERCENT"
  bare_cr         | "a line must end with LF or CR LF, and not with CR alone"
}

// Returns none for a blank line or a comment.
pub fn parse(text: [u8]) -> Line? {
  var words = text.words()
  clip = try parse_start(text, words.next())
  second = words.next() else return Line { clip, link: none }
  to = parse_clip(second)
  weight = if words.next() is some(third) { parse_times(third) } else { 1 }
  if words.next() is not none { fail Mistake.too_many_words }
  Line { clip, link: Link { to, weight } }
}

// Returns none for a blank line or a comment.
pub fn parse_seed(text: [u8]) -> Seed? {
  var words = text.words()
  clip = try parse_start(text, words.next())
  second = words.next() else return Seed { clip, weight: 1 }
  weight = second.parse_digits(10) else fail Mistake.bad_weight
  if words.next() is not none { fail Mistake.long_seed }
  Seed { clip, weight }
}

// Returns none for a blank line or a comment.
pub fn parse_adjustment(text: [u8]) -> Adjustment? {
  var words = text.words()
  clip = try parse_start(text, words.next())
  second = words.next() else fail Mistake.not_two_words
  number = second.parse_digits(10) else fail Mistake.bad_percent
  percent = Percent.of(number) else fail Mistake.bad_percent
  if words.next() is not none { fail Mistake.not_two_words }
  Adjustment { clip, percent }
}

// Returns the clip that a line starts with, or none if the line is to be skipped.
inline fn parse_start(text: [u8], first_word: [u8]?) -> ClipId? {
  // This would pass for a space, and make one line of several.
  if text.trim().has('\r') { fail Mistake.bare_cr }

  first = try first_word
  if first.starts_with("#") { none } else { parse_clip(first) }
}

fn parse_clip(word: [u8]) -> ClipId { word.parse_digits(10) else fail Mistake.bad_clip }

fn parse_times(word: [u8]) -> Weight {
  number = word.parse_digits(10) else fail Mistake.bad_times
  Weight.of(number) else fail Mistake.bad_times
}

expect parse("7") == Line { clip: 7, link: none }
expect parse(" 7\t0 ") == Line { clip: 7, link: Link { to: 0, weight: 1 } }
expect parse("7 8 30") == Line { clip: 7, link: Link { to: 8, weight: 30 } }
expect parse("# 7 8") is none and parse(" ") is none
expect parse("-7 8") fails :bad_clip
expect parse("7 9223372036854775808") fails :bad_clip
expect parse("7 8 0") fails :bad_times
expect parse("7 8 9 10") fails :too_many_words

expect parse_seed("7") == Seed { clip: 7, weight: 1 }
expect parse_seed(" 7\t0 ") == Seed { clip: 7, weight: 0 }
expect parse_seed("# 7 8") is none and parse_seed(" ") is none
expect parse_seed("x 8") fails :bad_clip
expect parse_seed("7 -1") fails :bad_weight
expect parse_seed("7 9223372036854775808") fails :bad_weight
expect parse_seed("7 8 9") fails :long_seed
expect parse_seed("# old\r7 8") fails :bare_cr

expect parse_adjustment(" 7\t0 ") == Adjustment { clip: 7, percent: 0 }
expect parse_adjustment("7 1000") == Adjustment { clip: 7, percent: 1000 }
expect parse_adjustment("# 7 8") is none and parse_adjustment(" ") is none
expect parse_adjustment("x 8") fails :bad_clip
expect parse_adjustment("7 1001") fails :bad_percent
expect parse_adjustment("7 -1") fails :bad_percent
expect parse_adjustment("7 1.5") fails :bad_percent
expect parse_adjustment("7") fails :not_two_words
expect parse_adjustment("7 8 9") fails :not_two_words
expect parse_adjustment("# old\r7 8") fails :bare_cr
