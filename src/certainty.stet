// When a ranking's line is `certain` (rule 3 in NOTES.md).
//
// Its gap to the next clip has to exceed the unsettled credit, and no *rival* may be able to reach
// it. A rival is a promoted clip. It can gain more than the unsettled credit, so it may yet pass a
// clip that's far above it. No other clip can.
//
// `certain_order_lasts`, near the end, proves the promise that the label makes.
import ./adjustments { Adjustments }
import ./credit { Credit, Percent }
import ./ledger { Ledger }
import ./section { Bundle }

// The scores are adjusted ones. A score is contested if a rival below it could reach it.
pub fn order_label(
  score: Credit,
  next_score: Credit?,
  unsettled: Credit,
  is_contested: Bool,
) -> Str {
  claim if next_score is none { result == "-" }
  claim (result == "certain")
    == (next_score is some(next) and score - next > unsettled and not is_contested)

  next = next_score else return "-"
  if score - next > unsettled and not is_contested { "certain" } else { "uncertain" }
}

test order_label {
  10, 4, 5, false    => "certain"
  10, 5, 5, false    => "uncertain"
  10, 9, 0, false    => "certain"
  10, 10, 0, false   => "uncertain"
  10, none, 0, false => "-"
  15, 10, 3, true    => "uncertain"
}

// `shown` is its adjusted score, and `reach` is the highest score that it could still match.
pub data Rival { shown: Credit, reach: Credit }

// Whether one of these is below the score now, and might not stay below it.
pub spec fn any_contests(rivals: [Rival], score: Int) -> Bool {
  any rival in rivals { rival.shown < score <= rival.reach }
}

// The same, of a section's clips, given their adjusted scores.
pub spec fn section_contests(
  scores: Bundle,
  by: Adjustments,
  unsettled: Credit,
  score: Int,
) -> Bool {
  any i in 0..scores.clips.size {
    percent = by.percent_for(scores.clips[i])
    percent > 100 and scores.credits[i] < score <= best_case(scores.credits[i], percent, unsettled)
  }
}

// `scores` are one section's, and have been adjusted.
pub fn find_rivals(scores: Bundle, by: Adjustments, unsettled: Credit) -> List<Rival> {
  claim every score: Credit {
    any_contests(result, score) == section_contests(scores, by, unsettled, score)
  }

  var found = List<Rival>()
  for index, clip in scores.clips {
    percent = by.percent_for(clip)
    if percent <= 100 { continue }
    shown = scores.credits[index]
    best = best_case(shown, percent, unsettled)

    // A ranking has no score above the largest Int.
    found.push(Rival { shown, reach: Credit(min(best, Int.max_value())) })
  }

  found
}

// Returns what a promoted clip's adjusted score would be if it kept all the unsettled credit.
// Promoting never makes two scores equal, so the original one can be worked out.
fn best_case(shown: Credit, percent: Percent, unsettled: Credit) -> i128 {
  require percent > 100
  claim every score: Credit {
    if shown == score * percent / 100 { result == (score + unsettled) * percent / 100 }
  }

  original = (i128(shown) * 100 + percent - 1) / percent
  (original + unsettled) * percent / 100
}

test best_case {
  10, 150, 0    => 10
  10, 150, 1    => 12
  9, 150, 1     => 10
  4850, 1000, 2 => 4870
}

// All of a ranking's rivals, from the lowest up. Each has taken on the reach of those below it.
pub type Rivals { pub readonly ascending: List<Rival> }
  claim every j in 0..@ascending.size {
    every i in 0..j {
      @ascending[i].shown <= @ascending[j].shown and @ascending[i].reach <= @ascending[j].reach
    }
  }

pub fn Rivals.new(take rivals: List<Rival>) -> Rivals {
  claim every score: Credit {
    any_contests(result.ascending, score) == any_contests(old rivals, score)
  }

  rivals.sort_by_int(rival => rival.shown)
  for at in 1..rivals.size {
    rivals[at].reach = max(rivals[at].reach, rivals[at - 1].reach)
  }

  Rivals { ascending: rivals }
}

pub fn Rivals.contest(self, score: Credit) -> Bool {
  claim result == any_contests(@ascending, score)

  below = @ascending.partition_point(rival => rival.shown < score)
  below > 0 and @ascending[below - 1].reach >= score
}

test "a score is contested just when a lower rival can reach it" {
  spans = [(20, 22), (5, 12), (8, 9), (20, 20), (12, 12)]
  rivals = Rivals(spans.map(((shown, reach)) => Rival { shown, reach }))
  contested = List.filled_by(30, score => score).filter(score => rivals.contest(score))
  expect contested == [6, 7, 8, 9, 10, 11, 12, 21, 22]
}

// A score of 7 shows as 10 at 150%, and as 15 once it has gained 3.
test "only a promoted clip is a rival, and its reach can't overflow" {
  by = Adjustments { percents: Map.of_pairs([(1, 150), (2, 50), (3, 100), (5, 1000)]) }
  scores = Bundle { clips: [1, 2, 3, 4], credits: [10, 10, 10, 10] }
  expect find_rivals(scores, by, 3) == [Rival { shown: 10, reach: 15 }]
  expect find_rivals(Bundle { clips: [5], credits: [0] }, by, 1 << 62)
    == [Rival { shown: 0, reach: Int.max_value() }]
}

// Which lines get the label, with no mention of rivals. `next` is the highest score below `score`.
pub proof fn certain_means_out_of_reach(
  now: [Credit],
  unsettled: Credit,
  by: Adjustments,
  scores: Bundle,
  score: Credit,
  next: Credit,
) {
  require are_adjusted(now, by, scores)
  require every other in scores.credits { other >= score or other <= next }

  spec is_contested = section_contests(scores, by, unsettled, score)
  claim (order_label(score, next, unsettled, is_contested) == "certain")
    == (score - next > unsettled and every i in 0..now.size {
      if scores.credits[i] < score {
        (now[i] + unsettled) * by.percent_for(scores.clips[i]) / 100 < score
      }
    })
}

// The promise. Take a job at any two of its steps, with any adjustments or none. If the line with
// `score` is certain at the first, then at the second each clip down to that line (`upper`) is
// still above each clip from the next line on (`lower`).
//
// The premises about the job are what `SectionReader.read_scores` and `runner.step` claim, and the
// line is labeled as `ranking.gather` and `Ranking.write` claim. Each list has a bundle for each
// section. `shown` has the adjusted scores, and may as well keep the clips at 0%, which aren't
// rivals.
pub proof fn certain_order_lasts(
  now: Ledger,
  later: Ledger,
  kept_now: [Bundle],
  kept_later: [Bundle],
  by: Adjustments,
  shown: [Bundle],
  score: Credit,
  next: Credit,
  upper: Position,
  lower: Position,
) {
  require later.start == now.start, are_scores_of(now, kept_now), are_scores_of(later, kept_later)
  require kept_later.size == kept_now.size, shown.size == kept_now.size
  require every i in 0..kept_now.size {
    kept_later[i].has_grown_from(kept_now[i])
      and shown[i].clips == kept_now[i].clips
      and are_adjusted(kept_now[i].credits, by, shown[i])
  }

  require upper.is_in(kept_now), upper.adjusted_score(kept_now, by) >= score
  require lower.is_in(kept_now), lower.adjusted_score(kept_now, by) <= next

  spec is_contested = any scores in shown { section_contests(scores, by, now.unsettled(), score) }
  claim if order_label(score, next, now.unsettled(), is_contested) == "certain" {
    upper.adjusted_score(kept_later, by) > lower.adjusted_score(kept_later, by)
  }

  // No clip gains more than its section does, and no section more than was unsettled.
  Position { section, index } = lower
  gain = later.summaries[section].kept - now.summaries[section].kept
  prove kept_later[section].credits[index] - kept_now[section].credits[index] <= gain
  prove gain <= ledger.kept_in(later.summaries) - ledger.kept_in(now.summaries)
}

// Where a clip's score is, among those of all the sections.
pub data Position { section: Size, index: Size }

spec fn Position.is_in(self, scores: [Bundle]) -> Bool {
  @section < scores.size and @index < scores[@section].clips.size
}

spec fn Position.adjusted_score(self, kept: [Bundle], by: Adjustments) -> Int {
  kept[@section].credits[@index] * by.percent_for(kept[@section].clips[@index]) / 100
}

// Whether `scores` are what a ranking shows of clips that have kept these amounts.
spec fn are_adjusted(kept: [Credit], by: Adjustments, scores: Bundle) -> Bool {
  kept.size == scores.clips.size and every i in 0..kept.size {
    scores.credits[i] == kept[i] * by.percent_for(scores.clips[i]) / 100
  }
}

pub spec fn are_scores_of(books: Ledger, scores: [Bundle]) -> Bool {
  scores.size == books.summaries.size
    and every i in 0..scores.size { scores[i].credits.sum() == books.summaries[i].kept }
}
