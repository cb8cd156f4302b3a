// Reads the three kinds of text that the program is given. Each has a clip at the start of a line:
//
//     links        CLIP, CLIP NEXT or CLIP NEXT TIMES
//     seeds        CLIP or CLIP WEIGHT
//     adjustments  CLIP PERCENT
import bytes { Bytes }
import error
import io
import ./credit { ClipId, Percent, Times, Weight }

pub data Link { to: ClipId, times: Times }
pub Link is Bytes { times as "weight" }  // The import's sort writes these to its file.

pub data LinksLine { clip: ClipId, link: Link? }
pub data SeedsLine { clip: ClipId, weight: Weight }
pub data AdjustmentsLine { clip: ClipId, percent: Percent }

table Mistake          | message: LogLine {
  bad_links_line       | "expected CLIP, CLIP NEXT or CLIP NEXT TIMES"
  bad_seeds_line       | "expected CLIP or CLIP WEIGHT"
  bad_adjustments_line | "expected CLIP PERCENT"
  bad_clip             | "a clip must be a whole number from 0 to 9223372036854775807"
  bad_times            | "TIMES must be a whole number from 1 to 9223372036854775807"
  bad_weight           | "WEIGHT must be a whole number from 0 to 9223372036854775807"
  bad_percent          | "PERCENT must be a whole number from 0 to 1000"
  bare_cr              | "a line must end with LF or CR LF, and not with CR alone"
}

pub fn each_links_line<E>(take input: io.Reader, visit: fn(LinksLine) fails E) {
  each_parsed_line(input, "", parse_links_line, visit)
}

pub fn each_seeds_line<E>(take input: io.Reader, visit: fn(SeedsLine) fails E) {
  each_parsed_line(input, " of the seeds", parse_seeds_line, visit)
}

pub fn each_adjustments_line<E>(take input: io.Reader, visit: fn(AdjustmentsLine) fails E) {
  each_parsed_line(input, " of the adjustments", parse_adjustments_line, visit)
}

// `parse` returns none for a blank line or a comment, which is skipped. A mistake is reported with
// its line's number, and then `of_which`.
fn each_parsed_line<T: Owned, E>(
  take input: io.Reader,
  of_which: LogLine,
  parse: fn([u8]) -> T? fails Mistake,
  visit: fn(T) fails E,
) {
  var number = 0
  input.each_line(text => {
    number += 1
    parsed = parse(text) catch e { fail error.other("line {number}{of_which}: {e.message}") }
    if parsed is some(line) { visit(line) }
  })
}

fn parse_links_line(text: [u8]) -> LinksLine? {
  var words = text.words()
  clip = try parse_start(text, words.next())
  second = words.next() else return LinksLine { clip, link: none }
  to = parse_clip(second)
  times = if words.next() is some(third) { parse_times(third) } else { 1 }
  if words.next() is not none { fail Mistake.bad_links_line }
  LinksLine { clip, link: Link { to, times } }
}

fn parse_seeds_line(text: [u8]) -> SeedsLine? {
  var words = text.words()
  clip = try parse_start(text, words.next())
  second = words.next() else return SeedsLine { clip, weight: 1 }
  weight = second.parse_digits(10) else fail Mistake.bad_weight
  if words.next() is not none { fail Mistake.bad_seeds_line }
  SeedsLine { clip, weight }
}

fn parse_adjustments_line(text: [u8]) -> AdjustmentsLine? {
  var words = text.words()
  clip = try parse_start(text, words.next())
  second = words.next() else fail Mistake.bad_adjustments_line
  number = second.parse_digits(10) else fail Mistake.bad_percent
  percent = Percent.of(number) else fail Mistake.bad_percent
  if words.next() is not none { fail Mistake.bad_adjustments_line }
  AdjustmentsLine { clip, percent }
}

// Returns the clip that a line starts with, or none if the line is to be skipped.
inline fn parse_start(text: [u8], first_word: [u8]?) -> ClipId? {
  // This would pass for a space, and make one line of several.
  if text.trim().has('\r') { fail Mistake.bare_cr }

  first = try first_word
  if first.starts_with("#") { none } else { parse_clip(first) }
}

fn parse_clip(word: [u8]) -> ClipId { word.parse_digits(10) else fail Mistake.bad_clip }

fn parse_times(word: [u8]) -> Times {
  number = word.parse_digits(10) else fail Mistake.bad_times
  Times.of(number) else fail Mistake.bad_times
}

expect parse_links_line("7") == LinksLine { clip: 7, link: none }
expect parse_links_line(" 7\t0 ") == LinksLine { clip: 7, link: Link { to: 0, times: 1 } }
expect parse_links_line("7 8 30") == LinksLine { clip: 7, link: Link { to: 8, times: 30 } }
expect parse_links_line("# 7 8") is none and parse_links_line(" ") is none
expect parse_links_line("-7 8") fails :bad_clip
expect parse_links_line("7 9223372036854775808") fails :bad_clip
expect parse_links_line("7 8 0") fails :bad_times
expect parse_links_line("7 8 9 10") fails :bad_links_line

expect parse_seeds_line("7") == SeedsLine { clip: 7, weight: 1 }
expect parse_seeds_line(" 7\t0 ") == SeedsLine { clip: 7, weight: 0 }
expect parse_seeds_line("# 7 8") is none and parse_seeds_line(" ") is none
expect parse_seeds_line("x 8") fails :bad_clip
expect parse_seeds_line("7 -1") fails :bad_weight
expect parse_seeds_line("7 9223372036854775808") fails :bad_weight
expect parse_seeds_line("7 8 9") fails :bad_seeds_line
expect parse_seeds_line("# old\r7 8") fails :bare_cr

expect parse_adjustments_line(" 7\t0 ") == AdjustmentsLine { clip: 7, percent: 0 }
expect parse_adjustments_line("7 1000") == AdjustmentsLine { clip: 7, percent: 1000 }
expect parse_adjustments_line("# 7 8") is none and parse_adjustments_line(" ") is none
expect parse_adjustments_line("x 8") fails :bad_clip
expect parse_adjustments_line("7 1001") fails :bad_percent
expect parse_adjustments_line("7 -1") fails :bad_percent
expect parse_adjustments_line("7 1.5") fails :bad_percent
expect parse_adjustments_line("7") fails :bad_adjustments_line
expect parse_adjustments_line("7 8 9") fails :bad_adjustments_line
expect parse_adjustments_line("# old\r7 8") fails :bare_cr
