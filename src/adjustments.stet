// The percentages by which one ranking promotes, demotes or leaves out clips. They're never saved.
import error
import io
import ./credit { ClipId, Credit, Percent }
import ./inputs
import ./section { Bundle }

pub data Adjustments { percents: Map<ClipId, Percent> = Map() }

pub inline fn Adjustments.percent_for(self, clip: ClipId) -> Percent {
  claim result == if @percents.has(clip) { @percents[clip] } else { 100 }

  if @percents.is_empty() { return 100 }  // A plain ranking needn't hash its clips.
  @percents.get(clip) else 100
}

// If a clip is listed twice, the later line wins.
pub fn read_all(take input: io.Reader) -> Adjustments {
  var percents = Map<ClipId, Percent>()
  inputs.each_adjustments_line(input, line => { percents[line.clip] = line.percent })
  Adjustments { percents }
}

// Returns the clips that remain, with their adjusted scores.
pub fn Adjustments.apply(self, take scores: Bundle) -> Bundle {
  spec given = old scores
  claim fails == any i, clip in given.clips {
    given.credits[i] * @percent_for(clip) / 100 > Int.max_value()
  }

  claim if succeeds { result.clips == @remaining(given.clips) }
  claim if succeeds { result.credits == @remaining_scores(given, given.clips.size) }

  claim if given.clips.all(clip => @percent_for(clip) == 100) { succeeds and result == given }

  if @percents.is_empty() { return scores }

  var clips = List<ClipId>(), credits = List<Credit>()
  for index, clip in scores.clips {
    invariant credits == @remaining_scores(scores, index)

    percent = @percent_for(clip)
    if percent == 0 { continue }
    shown = adjust(scores.credits[index], percent)
      else fail error.other("the adjusted score of clip {clip} is more than {Int.max_value()}")
    clips.push(clip)
    credits.push(shown)
  }

  Bundle { clips, credits }
}

spec fn Adjustments.remaining(self, clips: [ClipId]) -> [ClipId] {
  clips.filter(clip => @percent_for(clip) > 0)
}

// The adjusted scores of those that remain of the first `count` clips.
spec fn Adjustments.remaining_scores(self, scores: Bundle, count: Int) -> [Int] {
  range_list(0, min(count, scores.clips.size))
    .filter(i => @percent_for(scores.clips[i]) > 0)
    .map(i => scores.credits[i] * @percent_for(scores.clips[i]) / 100)
}

// Rounds down. Returns none if the adjusted score is too large.
fn adjust(score: Credit, percent: Percent) -> Credit? {
  claim (result is none) == (score * percent / 100 > Int.max_value())
  claim if result is some(shown) { shown == score * percent / 100 }

  Credit.of(i128(score) * percent / 100)
}

test adjust {
  1458, 33             => 481
  150, 360             => 540
  99, 1                => 0
  Int.max_value(), 100 => 0x7fff_ffff_ffff_ffff
  Int.max_value(), 101 => none
  (1 << 62) - 1, 200   => 0x7fff_ffff_ffff_fffe
  1 << 62, 200         => none
}
