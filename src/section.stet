// A section that's loaded in memory. It absorbs parcels, passes credit along its links, and packs
// what hasn't settled into new parcels.
part proofs/section

import bytes { Bytes }
import ./credit { ClipId, Credit, DeadEnds, KeepPercent }
import ./flow { Holdings }
import ./graph { Graph }

// A visit sweeps the section until its waiting credit has shrunk by this factor. Fewer sweeps would
// spend the time on loading and saving, and more would spend it on crumbs.
const shrink_factor = 8

// An amount of credit for each of some clips, in ascending order of the clips. It's two lists so
// that it's saved as packed numbers.
pub data Bundle is Bytes { clips: List<ClipId> = [], credits: List<Credit> = [] }
  where clips.size == credits.size

pub spec fn Bundle.credit_for(self, clip: Int) -> Int { credit_of(@clips, @credits, clip) }

// The same clips, and none of them with less than it had.
pub spec fn Bundle.has_grown_from(self, earlier: Bundle) -> Bool {
  @clips == earlier.clips and every i in 0..@credits.size { @credits[i] >= earlier.credits[i] }
}

// Adds up the credits that are beside this clip.
pub spec fn credit_of(clips: [ClipId], credits: [Credit], clip: Int) -> Int {
  range_list(0, min(clips.size, credits.size))
    .sum(i => if clips[i] == clip { credits[i] } else { 0 })
}

// Credit for the section that's numbered `to`. `bundle` is for certain of its clips, and `dealt` is
// for the section to deal among them all.
pub data Parcel { to: Size, bundle: Bundle, dealt: Credit = 0 }

pub spec fn Parcel.total(self) -> Int { @bundle.credits.sum() + @dealt }

// A section owns the clips from its start up to the next one's.
pub spec fn owns(starts: [ClipId], section: Int, clip: Int) -> Bool {
  0 <= section < starts.size
    and (section == 0 or starts[section] <= clip)
    and (section == starts.size - 1 or clip < starts[section + 1])
}

// A parcel named a clip that the section has never heard of.
pub data UnknownClip { clip: ClipId }

// - `kept`: the score of each of the section's own clips.
// - `loose`: the credit in each slot that hasn't settled. At the section's own clips it's waiting
//   to be passed on, and at the others it's waiting to be sent.
// - `handed_back`: what its dead ends haven't kept, which takes no further part in the step.
pub type Section {
  pub readonly graph: Graph,
  pub readonly kept: List<Credit>,
  pub readonly loose: List<Credit>,
  pub readonly handed_back: Credit = 0,
}
  claim @loose.size == @graph.clips.size and @kept.size == @graph.link_ends.size
  claim @graph.clips.is_sorted()

pub spec fn Section.loose_for(self, clip: Int) -> Int { credit_of(@graph.clips, @loose, clip) }

pub spec fn Section.holdings(self) -> Holdings {
  Holdings { kept: @kept, loose: @loose, handed_back: @handed_back }
}

pub spec fn Section.total(self) -> Int { @kept.sum() + @loose.sum() + @handed_back }

// A clip that no link leads to has gained nothing, and another section's clip has lost nothing.
pub spec fn Section.follows_links(self, earlier: Section) -> Bool {
  every slot in 0..@loose.size {
    gain = @held_at(slot) - earlier.held_at(slot)
    is_own = 0 <= slot - @graph.first_own < @kept.size
    (gain <= 0 or @graph.targets.has(slot)) and (gain >= 0 or is_own)
  }
}

spec fn Section.held_at(self, slot: Int) -> Int {
  (@loose.get(slot) else 0) + (@kept.get(slot - @graph.first_own) else 0)
}

pub fn Section.new(take graph: Graph, take kept: List<Credit>) -> Section {
  require kept.size == graph.link_ends.size, graph.clips.is_sorted()
  claim result.graph == old graph and result.kept == old kept and result.loose.sum() == 0
  claim result.handed_back == 0
  claim every clip: ClipId { result.loose_for(clip) == 0 }

  Section { loose: List.filled(graph.clips.size, 0), graph, kept }
}

pub fn Section.absorb(edit self, bundle: Bundle) {
  claim if succeeds { @loose.sum() == (old @loose).sum() + bundle.credits.sum() }
  claim @kept == old @kept and @graph == old @graph and @handed_back == old @handed_back

  // Only a bundle that's out of order, or names an unknown clip, is refused.
  claim if bundle.clips.is_sorted() and bundle.clips.all(clip => @graph.clips.has(clip)) {
    succeeds
  }

  // Each clip gets just the credit that the bundle has for it.
  claim if succeeds {
    every clip: ClipId {
      @loose_for(clip) == (old self).loose_for(clip) + bundle.credit_for(clip)
    }
  }

  var slot = 0
  for index, clip in bundle.clips {
    invariant if index == 0 { slot == 0 } else { @graph.clips.get(slot) == bundle.clips[index - 1] }
    invariant every other: ClipId {
      @loose_for(other)
        == (old self).loose_for(other)
          + credit_of(bundle.clips[..index], bundle.credits[..index], other)
    }

    slot = find_from(@graph.clips, slot, clip) else fail UnknownClip { clip }
    @loose[slot] += bundle.credits[index]
  }
}

// Finds a clip at or after `start` in an ascending list. It's quickest if the clip is near `start`.
fn find_from(clips: [ClipId], start: Size, clip: ClipId) -> Size? {
  claim if result is some(slot) { clips.get(slot) == clip }
  claim if clips.is_sorted()
      and clips.has(clip)
      and (start == 0 or (start < clips.size and clips[start] <= clip)) {
    result is not none
  }

  var low = start, stride = 4
  while low + stride < clips.size and clips[low + stride] <= clip {
    invariant low == start or (low < clips.size and clips[low] <= clip)

    low += stride
    stride *= 2
  }

  slot = low + clips[low..min(low + stride, clips.size)].partition_point(other => other < clip)
  if clips.get(slot) == clip { slot } else { none }
}

// Has the section's clips keep and pass on their credit, until little of it is left waiting here.
pub fn Section.spread(edit self, percent: KeepPercent, dead_ends: DeadEnds) {
  spec rule = flow.Rule { percent, dead_ends }

  // No credit is created or lost, and no score goes down.
  claim @total() == (old self).total()
  claim @kept.size == old @kept.size and every i in 0..@kept.size { @kept[i] >= (old @kept)[i] }

  // Every clip ends up with just what the rule gives it.
  claim @graph == old @graph and flow.flows_to(@graph, rule, (old self).holdings(), @holdings())

  claim @follows_links(old self)

  // The credit does move, and some of it settles, so it can't be handed back and forth forever.
  claim if (old self).waiting() > 0 { @kept.sum() > (old @kept).sum() }
  claim @waiting() * shrink_factor <= (old self).waiting()

  enough = @waiting() / shrink_factor
  spec var sweeps = flow.Sweeps { count: 0 }
  while @waiting() > enough {
    invariant sweeps.count >= 0
      and @holdings() == flow.after_sweeps(@graph, rule, (old self).holdings(), sweeps.count)

    spec before = @holdings()
    for own in 0..@kept.size {
      invariant @holdings() == flow.after_turns(@graph, rule, before, own)
      invariant @kept.sum() > (old @kept).sum() or (@kept == old @kept and @loose == old @loose)

      @pass_on(own, percent, dead_ends)
    }

    spec sweeps = flow.Sweeps { count: sweeps.count + 1 }
  }
}

fn Section.waiting(self) -> Credit { @loose[@graph.first_own..][..@kept.size].sum() }

// One clip keeps its part of the credit that waits at it, and shares the rest among its links. What
// the divisions leave over goes on waiting. A clip with no links hands the rest back, or else keeps
// everything.
inline fn Section.pass_on(edit self, own: Size, percent: KeepPercent, dead_ends: DeadEnds) {
  spec rule = flow.Rule { percent, dead_ends }
  claim @holdings() == flow.after_turn(@graph, rule, (old self).holdings(), own)
  claim @total() == (old self).total()
  claim @follows_links(old self)
  claim @kept.sum() > (old @kept).sum() or (@kept == old @kept and @loose == old @loose)

  slot = @graph.first_own + own
  amount = @loose[slot]
  if amount == 0 { return }

  first = if own == 0 { 0 } else { @graph.link_ends[own - 1] }
  end = @graph.link_ends[own]
  keep = if first == end and dead_ends == :keep {
    amount
  } else {
    credit.kept_part(amount, percent)
  }

  @kept[own] += keep

  whole = @graph.times[first..end].sum()
  spec turn = flow.turn_of(@graph, rule, own, amount)
  prove turn == flow.Turn { keep, passed: amount - keep, first, end, whole }

  var remainder = amount - keep
  @loose[slot] = 0
  for link in first..end {
    invariant @loose.sum() + remainder + keep == (old @loose).sum()
    invariant remainder == amount - keep - turn.shared(@graph, link)
    invariant every other in 0..@loose.size {
      had = if other == slot { 0 } else { (old @loose)[other] }
      @loose[other] == had + turn.shared_with(@graph, link, other)
    }

    share = credit.share(amount - keep, @graph.times[link], whole)
    prove share == turn.share(@graph, link)
    @loose[@graph.targets[link]] += share
    remainder -= share
  }

  if first == end { @handed_back += remainder } else { @loose[slot] += remainder }
}

// The section's own clips, each with its score.
pub fn Section.scores(self) -> Bundle {
  claim result.credits == @kept and result.clips == @graph.own_clips()

  Bundle { clips: @graph.own_clips(), credits: @kept }
}

// Packs the loose credit into one parcel for each section that's owed any, including this one.
// `starts` has the first clip of each section, in ascending order, and `dealt` has what each is
// owed as a whole.
pub fn Section.pack(self, starts: [ClipId], dealt: [Credit]) -> List<Parcel> {
  require not starts.is_empty(), dealt.size == starts.size
  claim result.sum(parcel => parcel.total()) == @loose.sum() + dealt.sum()
  claim every parcel in result { parcel.to < starts.size and parcel.bundle.clips.is_sorted() }
  claim @is_packed_in(result, starts)
  claim every to in 0..starts.size { dealt_in(result, to) == dealt[to] }

  // No section gets two parcels.
  claim every i in 1..result.size { result[i - 1].to < result[i].to }

  var parcels = List<Parcel>(), first = 0
  for to in 0..starts.size {
    invariant parcels.sum(parcel => parcel.total()) == @loose[..first].sum() + dealt[..to].sum()
    invariant every clip: ClipId {
      parcels.sum(parcel => parcel.bundle.credit_for(clip))
        == credit_of(@graph.clips[..first], @loose[..first], clip)
    }

    invariant every other in 0..starts.size {
      dealt_in(parcels, other) == if other < to { dealt[other] } else { 0 }
    }

    invariant every parcel in parcels {
      every clip in parcel.bundle.clips { owns(starts, parcel.to, clip) }
    }

    invariant if 0 < to < starts.size {
      every slot in first..@graph.clips.size { starts[to] <= @graph.clips[slot] }
    }

    end = if starts.get(to + 1) is some(next) {
      first + @graph.clips[first..].partition_point(clip => clip < next)
    } else {
      @loose.size
    }

    proof credit_splits(@graph.clips[..end], @loose[..end], first)
    bundle = bundle_of(@graph.clips[first..end], @loose[first..end])
    if not bundle.credits.is_empty() or dealt[to] > 0 {
      parcels.push(Parcel { to, bundle, dealt: dealt[to] })
    }

    first = end
  }

  parcels
}

// What these parcels have for a section as a whole.
pub spec fn dealt_in(parcels: [Parcel], section: Int) -> Int {
  parcels.sum(parcel => if parcel.to == section { parcel.dealt } else { 0 })
}

// Each clip's loose credit is packed under its own id, and addressed to the section that owns it.
pub spec fn Section.is_packed_in(self, parcels: [Parcel], starts: [ClipId]) -> Bool {
  (every clip: ClipId {
    parcels.sum(parcel => parcel.bundle.credit_for(clip)) == @loose_for(clip)
  })
    and every parcel in parcels {
      every clip in parcel.bundle.clips { owns(starts, parcel.to, clip) }
    }
}

// Leaves out the clips that have no credit.
fn bundle_of(all_clips: [ClipId], all_credits: [Credit]) -> Bundle {
  require all_clips.size == all_credits.size
  claim result.credits.sum() == all_credits.sum()
  claim every clip: ClipId {
    result.credit_for(clip) == credit_of(all_clips, all_credits, clip)
  }

  claim every clip in result.clips { all_clips.has(clip) }
  claim if all_clips.is_sorted() { result.clips.is_sorted() }

  var clips = List<ClipId>(), credits = List<Credit>()
  for index, amount in all_credits {
    invariant every clip: ClipId {
      credit_of(clips, credits, clip) == credit_of(all_clips[..index], all_credits[..index], clip)
    }

    if amount == 0 { continue }
    clips.push(all_clips[index])
    credits.push(amount)
    proof credit_of_last(clips, credits)
  }

  Bundle { clips, credits }
}
