// One section of the graph: a range of clip ids, and the links that leave those clips.
import bytes { Bytes }
import ./credit { ClipId, Times, Weight }

// While a section is loaded, each clip that it mentions has a *slot*, which is its index in
// `clips`.
// - `clips`: the section's own clips and the ones that they link to, in ascending order.
// - `first_own`: the slot of the section's first clip. The rest of its own come right after it.
// - `link_ends`: for each of its own clips, where that clip's part of `targets` and `times` ends.
// - `targets`: the slot that each link leads to.
// - `times`: how often each link was followed.
// - `weights`: the weight of each of its own clips, or nothing if the job has no seeds.
pub data Graph {
  clips: List<ClipId>,
  first_own: Size,
  link_ends: List<Size>,
  targets: List<Size>,
  times: List<Times>,
  weights: List<Weight> = [],
}

// Jobs on disk have these two fields under their earlier names.
pub Graph is Bytes {
  times as "weights"
  weights as "seeds"
}

pub fn Graph.own_clips(self) -> [ClipId] { @clips[@first_own..][..@link_ends.size] }

// The weight of each of the section's own clips, which is 1 in a job with no seeds.
pub fn Graph.clip_weights(self) -> List<Weight> {
  claim if @weights.is_empty() {
    result.size == @link_ends.size and every weight in result { weight == 1 }
  } else {
    result == @weights
  }

  if @weights.is_empty() { List.filled(@link_ends.size, 1) } else { @weights }
}

// Collects a section's clips and links, which have to come in ascending order of their clips.
pub type Builder {
  own: List<ClipId> = [],
  link_ends: List<Size> = [],
  targets: List<ClipId> = [],
  times: List<Times> = [],
  weights: List<Weight> = [],
}

pub fn Builder.new() -> Builder { Builder {} }

// The number of clips and links so far.
pub fn Builder.size(self) -> Int { @own.size + @targets.size }

// In a job with seeds, every clip has to be given its `weight`.
pub fn Builder.add_clip(edit self, clip: ClipId, weight: Weight? = none) {
  require if @own.last() is some(previous) { previous < clip }

  @own.push(clip)
  @link_ends.push(@targets.size)
  if weight is some(given) { @weights.push(given) }
}

// Adds a link from the latest clip.
pub fn Builder.add_link(edit self, to: ClipId, times: Times) {
  require not @link_ends.is_empty()

  @targets.push(to)
  @times.push(times)
  @link_ends[@link_ends.size - 1] = @targets.size
}

// Every clip that's linked to, and whose id is within the section's range, must have been added.
pub fn Builder.finish(take self) -> Graph {
  require not @own.is_empty()

  // Each link still leads to the clip that it was added with, and each clip has just one slot.
  claim result.link_ends == old @link_ends and result.times == old @times
  claim result.weights == old @weights
  claim result.targets.size == old @targets.size
    and every link, slot in result.targets { result.clips.get(slot) == (old @targets)[link] }
  claim every slot in 1..result.clips.size { result.clips[slot - 1] < result.clips[slot] }

  // Each mention of a clip is its id, and the link that leads to it if there is one.
  var mentions = List<(ClipId, Size?)>()
  for clip in @own { mentions.push((clip, none)) }
  for link, clip in @targets { mentions.push((clip, link)) }
  mentions.sort_by_int(mention => mention.0)

  var clips = List<ClipId>(), targets = List<Size>.filled(@targets.size, 0)
  prove every i in 0..@targets.size { mentions.has((@targets[i], i)) }
  prove every (clip, link) in mentions {
    if link is some(i) { @targets.get(i) == clip }
  }

  for done, (clip, link) in mentions {
    invariant if done == 0 { clips.is_empty() } else { clips.last() == mentions[done - 1].0 }
    invariant every mention in mentions[..done] {
      if mention.1 is some(i) { clips.get(targets[i]) == mention.0 }
    }

    if clips.last() != clip { clips.push(clip) }
    if link is some(index) { targets[index] = clips.size - 1 }
  }

  first_own = clips.partition_point(clip => clip < @own[0])
  Graph { clips, first_own, link_ends: @link_ends, targets, times: @times, weights: @weights }
}

test "a section's own clips lie between the others that it links to" {
  var builder = Builder()
  builder.add_clip(10)
  builder.add_link(3, 1)
  builder.add_link(12, 2)
  builder.add_clip(12)
  builder.add_clip(14)
  builder.add_link(3, 5)
  builder.add_link(99, 7)
  expect builder.size() == 7
  expect builder.finish() == Graph {
    clips: [3, 10, 12, 14, 99],
    first_own: 1,
    link_ends: [2, 2, 4],
    targets: [0, 2, 0, 4],
    times: [1, 2, 5, 7],
  }
}
