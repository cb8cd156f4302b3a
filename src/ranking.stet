// Orders the clips by the credit that they've kept, and says which of those orders are certain.
import io
import ./adjustments { Adjustments }
import ./credit { ClipId, Credit }
import ./ledger { Ledger }
import ./rivals { Rival, Rivals }
import ./section { Bundle }
import ./sorter { Sorted }
import ./store

// A ranking of at most this many clips is sorted in memory, however large the job.
pub const max_top_in_memory = 100_000

// Each row's key is its clip's adjusted score, negated so that the highest comes first. If there's
// a `top`, the rows go at least one past it, where there's a clip to compare its last line with.
pub type Ranking {
  step: Size,
  start: Credit,
  unsettled: Credit,
  top: Size?,
  rows: Sorted<ClipId>,
  rivals: Rivals,
}

data Entry { rank: Size, clip: ClipId, score: Credit }

// The sort couldn't use its file.
pub data SortFailed { cause: io.Error }

// Reads all the scores, to rank the first `top` clips or all of them. After this, the ranking
// doesn't need the sections' files, and doesn't write to the job's folder.
pub fn gather(
  folder: io.Folder,
  books: Ledger,
  held: [io.File] = [],
  take adjusted_by: Adjustments = Adjustments {},
  top: Size? = none,
) -> Ranking {
  claim if succeeds { result.top == top }
  claim if succeeds { result.unsettled == ledger.pending_in(books.summaries) }
  claim never uses files except [files.read, sorter.Sorter.spill]
  claim if top is some(count) and count <= max_top_in_memory { sorter.Sorter.spill never called }

  // The rows are the scores that this ledger lists, each section's adjusted once.
  claim before store.read_scores(_, summary) {
    books.summaries.get(store.read_scores.calls.size) == summary
  }

  claim if succeeds { store.read_scores.calls.size == books.summaries.size }
  claim before Adjustments.apply(by, scores) {
    identical(by, old adjusted_by)
      and store.read_scores.calls.size == Adjustments.apply.calls.size + 1
      and last store.read_scores returned saved
      and scores == saved
  }

  claim if succeeds { Adjustments.apply.calls.size == books.summaries.size }
  claim before sorter.Sorter<ClipId>.add(_, key, clip) {
    last Adjustments.apply returned scores
      and any i in 0..scores.clips.size { scores.clips[i] == clip and scores.credits[i] == -key }
  }

  claim if succeeds {
    sorter.Sorter<ClipId>.add.calls.size
      == Adjustments.apply.calls.sum(call => call.result?.clips.size else 0)
  }

  // The rivals are the promoted clips of every section, with all the unsettled credit to gain.
  claim if succeeds {
    every score: Credit {
      rivals.any_contests(result.rivals.ascending, score)
        == any Adjustments.apply returned scores {
          rivals.section_contests(scores, old adjusted_by, result.unsettled, score)
        }
    }
  }

  unsettled = books.unsettled()
  var rows = match top {
    some(count) if count <= max_top_in_memory => sorter.first<ClipId>(folder, count + 1)
    else => sorter.new<ClipId>(folder)
  }

  var promoted = List<Rival>()
  for summary in books.summaries {
    scores = adjusted_by.apply(store.read_scores(folder, summary, held))
    for index, clip in scores.clips {
      rows.add(-scores.credits[index], clip) catch cause { fail SortFailed { cause } }
    }

    promoted.append(rivals.find(scores, adjusted_by, unsettled))
  }

  _ = take adjusted_by  // This makes room to sort the rivals.
  Ranking {
    step: books.step,
    start: books.start,
    unsettled,
    top,
    rows: rows.finish() catch io.Error(cause) { fail SortFailed { cause } },
    rivals: Rivals(promoted),
  }
}

pub fn Ranking.write(edit self, add: fn([u8]) fails io.Error) {
  // Each row gets one line, in order. It's labeled by the very next row's score, even if `top`
  // leaves that one out, by all the unsettled credit, and by all the rivals.
  claim before line(entry, next_score, unsettled, is_contested) {
    rows = Sorted<ClipId>.next.calls
    done = line.calls.size
    unsettled == old @unsettled
      and rows.size == done + 2
      and rows[done].result is some(some(row))
      and entry.rank == done + 1
      and entry.clip == row.value
      and entry.score == -row.key
      and rows[done + 1].result is some(next)
      and next_score == next.map(below => -below.key)
      and is_contested == rivals.any_contests((old @rivals).ascending, entry.score)
  }

  claim if succeeds {
    line.calls.size == old @top or last Sorted<ClipId>.next returned none
  }

  unsettled = @unsettled
  add("# step {@step}\n# start {@start}\n# unsettled {unsettled}\n")
  add("# rank\tclip\tscore\tabove-next\n")

  var upcoming = @rows.next(), rank = 0
  while upcoming is some(row) and rank != @top {
    invariant line.calls.size == rank and Sorted<ClipId>.next.calls.size == rank + 1
    invariant Sorted<ClipId>.next.calls[rank].result == some(upcoming)
    invariant if upcoming is none { last Sorted<ClipId>.next returned none }

    rank += 1
    entry = Entry { rank, clip: row.value, score: -row.key }
    upcoming = @rows.next()
    add(line(entry, upcoming.map(next => -next.key), unsettled, @rivals.contest(entry.score)))
  }
}

fn line(entry: Entry, next_score: Credit?, unsettled: Credit, is_contested: Bool) -> Text {
  claim result.starts_with("{entry.rank}\t{entry.clip}\t{entry.score}\t")
  claim result.ends_with("\tcertain\n")
    == (order_label(entry.score, next_score, unsettled, is_contested) == "certain")

  label = order_label(entry.score, next_score, unsettled, is_contested)
  "{entry.rank}\t{entry.clip}\t{entry.score}\t{label}\n"
}

// The scores are adjusted ones. A score is contested if a promoted clip below it could reach it.
pub fn order_label(
  score: Credit,
  next_score: Credit?,
  unsettled: Credit,
  is_contested: Bool = false,
) -> Str {
  claim if next_score is none { result == "-" }
  claim (result == "certain")
    == (next_score is some(next) and score - next > unsettled and not is_contested)

  next = next_score else return "-"
  if score - next > unsettled and not is_contested { "certain" } else { "uncertain" }
}

test order_label {
  10, 4, 5    => "certain"
  10, 5, 5    => "uncertain"
  10, 9, 0    => "certain"
  10, 10, 0   => "uncertain"
  10, none, 0 => "-"
}

expect order_label(15, 10, 3, is_contested: true) == "uncertain"

// However the unsettled credit ends up, a clip never catches one that's certainly above it.
pub proof fn certain_order_lasts(
  now: [Credit],
  later: [Credit],
  unsettled: Credit,
  a: Size,
  b: Size,
) {
  require later.size == now.size, a < now.size, b < now.size
  require every i in 0..now.size { later[i] >= now[i] }
  require later.sum() <= now.sum() + unsettled
  claim if order_label(now[a], now[b], unsettled) == "certain" { later[a] > later[b] }
}

// The same for a whole job, at any two of its steps. Its premises are what `store.read_scores` and
// `runner.step` claim. The clips are the `a`th of section `upper` and the `b`th of section `lower`.
pub proof fn certain_order_outlasts_steps(
  now: Ledger,
  later: Ledger,
  scores_now: [Bundle],
  scores_later: [Bundle],
  upper: Size,
  a: Size,
  lower: Size,
  b: Size,
) {
  require later.start == now.start,
    are_scores_of(now, scores_now),
    are_scores_of(later, scores_later)
  require scores_later.size == scores_now.size
  require every i in 0..scores_now.size { scores_later[i].has_grown_from(scores_now[i]) }
  require upper < scores_now.size, a < scores_now[upper].credits.size
  require lower < scores_now.size, b < scores_now[lower].credits.size
  claim if order_label(scores_now[upper].credits[a], scores_now[lower].credits[b], now.unsettled())
      == "certain" {
    scores_later[upper].credits[a] > scores_later[lower].credits[b]
  }

  prove later.summaries[lower].kept - now.summaries[lower].kept
    <= ledger.kept_in(later.summaries) - ledger.kept_in(now.summaries)
  prove scores_later[lower].credits[b] - scores_now[lower].credits[b]
    <= later.summaries[lower].kept - now.summaries[lower].kept
}

// Whether `scores` are what a ranking shows of clips that have kept these amounts.
spec fn are_adjusted(kept: [Credit], by: Adjustments, scores: Bundle) -> Bool {
  kept.size == scores.clips.size and every i in 0..kept.size {
    scores.credits[i] == kept[i] * by.percent_for(scores.clips[i]) / 100
  }
}

// The label's rule, with no mention of rivals. `next` is the highest score below `score`.
pub proof fn certain_means_out_of_reach(
  now: [Credit],
  unsettled: Credit,
  by: Adjustments,
  scores: Bundle,
  score: Credit,
  next: Credit,
) {
  require are_adjusted(now, by, scores)
  require every other in scores.credits { other >= score or other <= next }

  spec is_contested = rivals.section_contests(scores, by, unsettled, score)
  claim (order_label(score, next, unsettled, is_contested) == "certain")
    == (score - next > unsettled and every i in 0..now.size {
      if scores.credits[i] < score {
        (now[i] + unsettled) * by.percent_for(scores.clips[i]) / 100 < score
      }
    })
}

// Whatever the percentages, the clips down to a certain line all stay above all the others.
pub proof fn adjusted_order_lasts(
  now: [Credit],
  later: [Credit],
  unsettled: Credit,
  by: Adjustments,
  scores: Bundle,
  score: Credit,
  next: Credit,
  upper: Size,
  lower: Size,
) {
  require are_adjusted(now, by, scores)
  require every other in scores.credits { other >= score or other <= next }
  require later.size == now.size, every i in 0..now.size { later[i] >= now[i] }
  require later.sum() <= now.sum() + unsettled
  require upper < now.size, scores.credits[upper] >= score
  require lower < now.size, scores.credits[lower] <= next

  spec is_contested = rivals.section_contests(scores, by, unsettled, score)
  claim if order_label(score, next, unsettled, is_contested) == "certain" {
    later[upper] * by.percent_for(scores.clips[upper]) / 100
      > later[lower] * by.percent_for(scores.clips[lower]) / 100
  }

  certain_means_out_of_reach(now, unsettled, by, scores, score, next)
}

pub spec fn are_scores_of(books: Ledger, scores: [Bundle]) -> Bool {
  scores.size == books.summaries.size
    and every i in 0..scores.size { scores[i].credits.sum() == books.summaries[i].kept }
}
