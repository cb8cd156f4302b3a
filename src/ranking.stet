// Orders the clips by the credit that they've kept, and says which of those orders are certain.
import io
import ./adjustments { Adjustments }
import ./credit { ClipId, Credit, Percent }
import ./ledger { Ledger }
import ./section { Bundle }
import ./sorter { Sorted }
import ./store

// Each row's key is its clip's adjusted score, negated so that the highest comes first.
pub type Ranking {
  step: Size,
  start: Credit,
  unsettled: Credit,
  rows: Sorted<ClipId>,
  adjusted_by: Adjustments,
}

data Entry { rank: Size, clip: ClipId, score: Credit }

// Reads all the scores. After this, the ranking doesn't need the sections' files.
pub fn gather(
  folder: io.Folder,
  books: Ledger,
  held: [io.File] = [],
  take adjusted_by: Adjustments = Adjustments {},
) -> Ranking {
  claim if succeeds { result.unsettled == ledger.pending_in(books.summaries) }
  claim if succeeds { identical(result.adjusted_by, old adjusted_by) }
  claim never uses files except [files.read, sorter.Sorter.spill]

  // The rows are the scores that this ledger lists, each section's adjusted once.
  claim before store.read_scores(_, summary) {
    books.summaries.get(store.read_scores.calls.size) == summary
  }

  claim if succeeds { store.read_scores.calls.size == books.summaries.size }
  claim before Adjustments.apply(by, scores) {
    identical(by, old adjusted_by)
      and store.read_scores.calls.size == Adjustments.apply.calls.size + 1
      and last store.read_scores returned saved
      and scores == saved
  }

  claim if succeeds { Adjustments.apply.calls.size == books.summaries.size }
  claim before sorter.Sorter<ClipId>.add(_, key, clip) {
    last Adjustments.apply returned scores
      and any i in 0..scores.clips.size { scores.clips[i] == clip and scores.credits[i] == -key }
  }

  claim if succeeds {
    sorter.Sorter<ClipId>.add.calls.size
      == Adjustments.apply.calls.sum(call => call.result?.clips.size else 0)
  }

  var rows = sorter.new<ClipId>(folder)
  for summary in books.summaries {
    scores = adjusted_by.apply(store.read_scores(folder, summary, held))
    for index, clip in scores.clips { rows.add(-scores.credits[index], clip) }
  }

  Ranking {
    step: books.step,
    start: books.start,
    unsettled: books.unsettled(),
    rows: rows.finish(),
    adjusted_by,
  }
}

// Writes the first `top` clips, or all of them.
pub fn Ranking.write(edit self, top: Int?, add: fn([u8]) fails io.Error) {
  // Each row gets one line, in order. It's labeled by the very next row's score and percentage,
  // even if `top` leaves that one out, and by all the unsettled credit.
  claim before line(entry, next_score, unsettled, next_percent) {
    rows = Sorted<ClipId>.next.calls
    done = line.calls.size
    unsettled == old @unsettled
      and rows.size == done + 2
      and rows[done].result is some(some(row))
      and entry.rank == done + 1
      and entry.clip == row.value
      and entry.score == -row.key
      and rows[done + 1].result is some(next)
      and next_score == next.map(below => -below.key)
      and if next is some(below) { next_percent == (old @adjusted_by).percent_for(below.value) }
  }

  claim if succeeds {
    line.calls.size == top or last Sorted<ClipId>.next returned none
  }

  unsettled = @unsettled
  add("# step {@step}\n# start {@start}\n# unsettled {unsettled}\n")
  add("# rank\tclip\tscore\tabove-next\n")

  var upcoming = @rows.next(), rank = 0
  while upcoming is some(row) and rank != top {
    invariant line.calls.size == rank and Sorted<ClipId>.next.calls.size == rank + 1
    invariant Sorted<ClipId>.next.calls[rank].result == some(upcoming)

    rank += 1
    entry = Entry { rank, clip: row.value, score: -row.key }
    upcoming = @rows.next()
    next_percent = if upcoming is some(next) { @adjusted_by.percent_for(next.value) } else { 100 }
    add(line(entry, upcoming.map(next => -next.key), unsettled, next_percent))
  }
}

fn line(entry: Entry, next_score: Credit?, unsettled: Credit, next_percent: Percent) -> Text {
  claim result.starts_with("{entry.rank}\t{entry.clip}\t{entry.score}\t")
  claim result.ends_with("\tcertain\n")
    == (order_label(entry.score, next_score, unsettled, next_percent) == "certain")

  label = order_label(entry.score, next_score, unsettled, next_percent)
  "{entry.rank}\t{entry.clip}\t{entry.score}\t{label}\n"
}

// The scores are adjusted ones, and `next_percent` is what the next one was adjusted by.
pub fn order_label(
  score: Credit,
  next_score: Credit?,
  unsettled: Credit,
  next_percent: Percent = 100,
) -> Str {
  claim if next_percent <= 100 {
    (result == "certain") == (next_score is some(next) and score - next > unsettled)
  }

  // Whatever the next clip has kept, it would still be lower with all the unsettled credit too.
  claim if next_score is none { result == "-" }
  claim every kept: Credit {
    if next_score is some(next) and next == kept * next_percent / 100 {
      (result == "certain")
        == (score - next > unsettled and score > (kept + unsettled) * next_percent / 100)
    }
  }

  next = next_score else return "-"
  is_safe = score - next > unsettled
    and (next_percent <= 100 or score > adjustments.best_case(next, next_percent, unsettled))
  if is_safe { "certain" } else { "uncertain" }
}

test order_label {
  10, 4, 5    => "certain"
  10, 5, 5    => "uncertain"
  10, 9, 0    => "certain"
  10, 10, 0   => "uncertain"
  10, none, 0 => "-"
}

// A score of 7 shows as 10 at 150%, and as 15 once it has gained 3.
expect order_label(15, 10, 3, 150) == "uncertain" and order_label(16, 10, 3, 150) == "certain"

// A demoted clip gains less, but the gap still has to exceed all the unsettled credit.
expect order_label(13, 10, 3, 50) == "uncertain" and order_label(14, 10, 3, 50) == "certain"
expect order_label(Int.max_value(), 0, 1 << 62, 1000) == "uncertain"

// However the unsettled credit ends up, a clip never catches one that's certainly above it.
pub proof fn certain_order_lasts(
  now: [Credit],
  later: [Credit],
  unsettled: Credit,
  a: Size,
  b: Size,
) {
  require later.size == now.size, a < now.size, b < now.size
  require every i in 0..now.size { later[i] >= now[i] }
  require later.sum() <= now.sum() + unsettled
  claim if order_label(now[a], now[b], unsettled) == "certain" { later[a] > later[b] }
}

// The same for a whole job, at any two of its steps. Its premises are what `store.read_scores` and
// `runner.step` claim. The clips are the `a`th of section `upper` and the `b`th of section `lower`.
pub proof fn certain_order_outlasts_steps(
  now: Ledger,
  later: Ledger,
  scores_now: [Bundle],
  scores_later: [Bundle],
  upper: Size,
  a: Size,
  lower: Size,
  b: Size,
) {
  require later.start == now.start,
    are_scores_of(now, scores_now),
    are_scores_of(later, scores_later)
  require scores_later.size == scores_now.size
  require every i in 0..scores_now.size { scores_later[i].has_grown_from(scores_now[i]) }
  require upper < scores_now.size, a < scores_now[upper].credits.size
  require lower < scores_now.size, b < scores_now[lower].credits.size
  claim if order_label(scores_now[upper].credits[a], scores_now[lower].credits[b], now.unsettled())
      == "certain" {
    scores_later[upper].credits[a] > scores_later[lower].credits[b]
  }

  prove later.summaries[lower].kept - now.summaries[lower].kept
    <= ledger.kept_in(later.summaries) - ledger.kept_in(now.summaries)
  prove scores_later[lower].credits[b] - scores_now[lower].credits[b]
    <= later.summaries[lower].kept - now.summaries[lower].kept
}

// Whatever the percentages, if clip `a` is certainly above the next one, `b`, then the clips down
// to `a` all stay above all the others.
pub proof fn adjusted_order_lasts(
  now: [Credit],
  later: [Credit],
  unsettled: Credit,
  percents: [Percent],
  shown: [Credit],
  a: Size,
  b: Size,
  upper: Size,
  lower: Size,
) {
  require later.size == now.size, percents.size == now.size, shown.size == now.size
  require a < now.size, b < now.size
  require every i in 0..now.size {
    later[i] >= now[i] and shown[i] == now[i] * percents[i] / 100
  }

  require later.sum() <= now.sum() + unsettled
  require every score in shown { score >= shown[a] or score <= shown[b] }
  require upper < now.size, shown[upper] >= shown[a], lower < now.size, shown[lower] <= shown[b]
  claim if order_label(shown[a], shown[b], unsettled, percents[b]) == "certain" {
    later[upper] * percents[upper] / 100 > later[lower] * percents[lower] / 100
  }
}

pub spec fn are_scores_of(books: Ledger, scores: [Bundle]) -> Bool {
  scores.size == books.summaries.size
    and every i in 0..scores.size { scores[i].credits.sum() == books.summaries[i].kept }
}
