// Orders the clips by the credit that they've kept, and writes a line for each.
import io
import ./adjustments { Adjustments }
import ./certainty { Rival, Rivals }
import ./credit { ClipId, Credit }
import ./ledger { Ledger }
import ./section_reader { SectionReader }
import ./sorter { Sorted }

// A ranking of at most this many clips is sorted in memory, however large the job.
pub const max_top_in_memory = 100_000

// Each row's key is its clip's adjusted score, negated so that the highest comes first. If there's
// a `top`, the rows go at least one past it, where there's a clip to compare its last line with.
pub type Ranking {
  step: Size,
  start: Credit,
  unsettled: Credit,
  top: Size?,
  rows: Sorted<ClipId>,
  rivals: Rivals,
}

data Entry { rank: Size, clip: ClipId, score: Credit }

// The sort couldn't use its file.
pub data SortFailed { cause: io.Error }

// Reads all the scores, to rank the first `top` clips or all of them. After this, the ranking
// doesn't need the sections' files, and doesn't write to the job's folder.
pub fn gather(
  sections: SectionReader,
  books: Ledger,
  take adjusted_by: Adjustments = Adjustments {},
  top: Size? = none,
) -> Ranking {
  claim if succeeds { result.top == top }
  claim if succeeds { result.unsettled == ledger.pending_in(books.summaries) }
  claim never uses files except [files.read, sorter.Sorter.spill]
  claim if top is some(count) and count <= max_top_in_memory { sorter.Sorter.spill never called }

  // The rows are the scores that this ledger lists, each section's adjusted once.
  claim before SectionReader.read_scores(_, summary) {
    books.summaries.get(SectionReader.read_scores.calls.size) == summary
  }

  claim if succeeds { SectionReader.read_scores.calls.size == books.summaries.size }
  claim before Adjustments.apply(by, scores) {
    identical(by, old adjusted_by)
      and SectionReader.read_scores.calls.size == Adjustments.apply.calls.size + 1
      and last SectionReader.read_scores returned saved
      and scores == saved
  }

  claim if succeeds { Adjustments.apply.calls.size == books.summaries.size }
  claim before sorter.Sorter<ClipId>.add(_, key, clip) {
    last Adjustments.apply returned scores
      and any i in 0..scores.clips.size { scores.clips[i] == clip and scores.credits[i] == -key }
  }

  claim if succeeds {
    sorter.Sorter<ClipId>.add.calls.size
      == Adjustments.apply.calls.sum(call => call.result?.clips.size else 0)
  }

  // The rivals are the promoted clips of every section, with all the unsettled credit to gain.
  claim if succeeds {
    every score: Credit {
      certainty.any_contests(result.rivals.ascending, score)
        == any Adjustments.apply returned scores {
          certainty.section_contests(scores, old adjusted_by, result.unsettled, score)
        }
    }
  }

  unsettled = books.unsettled()
  var rows = match top {
    some(count) if count <= max_top_in_memory => sorter.first<ClipId>(sections.folder, count + 1)
    else => sorter.new<ClipId>(sections.folder)
  }

  var promoted = List<Rival>()
  for summary in books.summaries {
    scores = adjusted_by.apply(sections.read_scores(summary))
    for index, clip in scores.clips {
      rows.add(-scores.credits[index], clip) catch cause { fail SortFailed { cause } }
    }

    promoted.append(certainty.find_rivals(scores, adjusted_by, unsettled))
  }

  _ = take adjusted_by  // This makes room to sort the rivals.
  Ranking {
    step: books.step,
    start: books.start,
    unsettled,
    top,
    rows: rows.finish() catch io.Error(cause) { fail SortFailed { cause } },
    rivals: Rivals(promoted),
  }
}

pub fn Ranking.write(edit self, add: fn([u8]) fails io.Error) {
  // Each row gets one line, in order. It's labeled by the very next row's score, even if `top`
  // leaves that one out, by all the unsettled credit, and by all the rivals.
  claim before line(entry, next_score, unsettled, is_contested) {
    rows = Sorted<ClipId>.next.calls
    done = line.calls.size
    unsettled == old @unsettled
      and rows.size == done + 2
      and rows[done].result is some(some(row))
      and entry.rank == done + 1
      and entry.clip == row.value
      and entry.score == -row.key
      and rows[done + 1].result is some(next)
      and next_score == next.map(below => -below.key)
      and is_contested == certainty.any_contests((old @rivals).ascending, entry.score)
  }

  claim if succeeds {
    line.calls.size == old @top or last Sorted<ClipId>.next returned none
  }

  unsettled = @unsettled
  add("# step {@step}\n# start {@start}\n# unsettled {unsettled}\n")
  add("# rank\tclip\tscore\tabove-next\n")

  var upcoming = @rows.next(), rank = 0
  while upcoming is some(row) and rank != @top {
    invariant line.calls.size == rank and Sorted<ClipId>.next.calls.size == rank + 1
    invariant Sorted<ClipId>.next.calls[rank].result == some(upcoming)
    invariant if upcoming is none { last Sorted<ClipId>.next returned none }

    rank += 1
    entry = Entry { rank, clip: row.value, score: -row.key }
    upcoming = @rows.next()
    add(line(entry, upcoming.map(next => -next.key), unsettled, @rivals.contest(entry.score)))
  }
}

fn line(entry: Entry, next_score: Credit?, unsettled: Credit, is_contested: Bool) -> Text {
  claim result.starts_with("{entry.rank}\t{entry.clip}\t{entry.score}\t")
  claim result.ends_with("\tcertain\n")
    == (certainty.order_label(entry.score, next_score, unsettled, is_contested) == "certain")

  label = certainty.order_label(entry.score, next_score, unsettled, is_contested)
  "{entry.rank}\t{entry.clip}\t{entry.score}\t{label}\n"
}
