// A *rival* is a promoted clip. It can gain more than the unsettled credit, so it may yet pass a
// clip that's far above it. No other clip can.
import ./adjustments { Adjustments }
import ./credit { Credit }
import ./section { Bundle }

// `shown` is its adjusted score, and `reach` is the highest score that it could still match.
pub data Rival { shown: Credit, reach: Credit }

// Whether one of these is below the score now, and might not stay below it.
pub spec fn any_contests(rivals: [Rival], score: Int) -> Bool {
  any rival in rivals { rival.shown < score <= rival.reach }
}

// The same, of a section's clips, given their adjusted scores.
pub spec fn section_contests(
  scores: Bundle,
  by: Adjustments,
  unsettled: Credit,
  score: Int,
) -> Bool {
  any i in 0..scores.clips.size {
    percent = by.percent_for(scores.clips[i])
    percent > 100
      and scores.credits[i] < score <= adjustments.best_case(scores.credits[i], percent, unsettled)
  }
}

// `scores` are one section's, and have been adjusted.
pub fn find(scores: Bundle, by: Adjustments, unsettled: Credit) -> List<Rival> {
  claim every score: Credit {
    any_contests(result, score) == section_contests(scores, by, unsettled, score)
  }

  var found = List<Rival>()
  for index, clip in scores.clips {
    percent = by.percent_for(clip)
    if percent <= 100 { continue }
    shown = scores.credits[index]
    best = adjustments.best_case(shown, percent, unsettled)

    // A ranking has no score above the largest Int.
    found.push(Rival { shown, reach: Credit(min(best, Int.max_value())) })
  }

  found
}

// All of a ranking's rivals, from the lowest up. Each has taken on the reach of those below it.
pub type Rivals { pub readonly ascending: List<Rival> }
  claim every j in 0..@ascending.size {
    every i in 0..j {
      @ascending[i].shown <= @ascending[j].shown and @ascending[i].reach <= @ascending[j].reach
    }
  }

pub fn Rivals.new(take rivals: List<Rival>) -> Rivals {
  claim every score: Credit {
    any_contests(result.ascending, score) == any_contests(old rivals, score)
  }

  rivals.sort_by_int(rival => rival.shown)
  for at in 1..rivals.size {
    rivals[at].reach = max(rivals[at].reach, rivals[at - 1].reach)
  }

  Rivals { ascending: rivals }
}

pub fn Rivals.contest(self, score: Credit) -> Bool {
  claim result == any_contests(@ascending, score)

  below = @ascending.partition_point(rival => rival.shown < score)
  below > 0 and @ascending[below - 1].reach >= score
}

test "a score is contested just when a lower rival can reach it" {
  spans = [(20, 22), (5, 12), (8, 9), (20, 20), (12, 12)]
  rivals = Rivals(spans.map(((shown, reach)) => Rival { shown, reach }))
  contested = List.filled_by(30, score => score).filter(score => rivals.contest(score))
  expect contested == [6, 7, 8, 9, 10, 11, 12, 21, 22]
}

// A score of 7 shows as 10 at 150%, and as 15 once it has gained 3.
test "only a promoted clip is a rival, and its reach can't overflow" {
  by = Adjustments { percents: Map.of_pairs([(1, 150), (2, 50), (3, 100), (5, 1000)]) }
  scores = Bundle { clips: [1, 2, 3, 4], credits: [10, 10, 10, 10] }
  expect find(scores, by, 3) == [Rival { shown: 10, reach: 15 }]
  expect find(Bundle { clips: [5], credits: [0] }, by, 1 << 62)
    == [Rival { shown: 0, reach: Int.max_value() }]
}
