import ./credit { Times }

// A section with the clips 10 and 11, of which only 10 has links.
fn section_with(links: [(ClipId, Times)]) -> Section {
  var builder = graph.Builder()
  builder.add_clip(10)
  for (to, times) in links { builder.add_link(to, times) }
  builder.add_clip(11)
  Section(builder.finish(), [0, 0])
}

fn parcel(to: Size, clip: ClipId, amount: Credit) -> Parcel {
  Parcel { to, bundle: Bundle { clips: [clip], credits: [amount] } }
}

test "credit is shared by the links' times, and the remainder goes on waiting" {
  var section = section_with([(3, 1), (25, 2)])
  section.absorb(Bundle { clips: [10], credits: [100] })
  section.spread(15, :keep)
  expect section.scores() == Bundle { clips: [10, 11], credits: [15, 0] }
  expect section.pack([0, 10, 15, 25], [0; 4])
    == [parcel(0, 3, 28), parcel(1, 10, 1), parcel(3, 25, 56)]
}

test "under keep, a clip with no links keeps all that reaches it" {
  var section = section_with([(11, 1)])
  section.absorb(Bundle { clips: [10, 11], credits: [100, 7] })
  section.spread(15, :keep)
  expect section.kept == [15, 92]
  expect section.pack([10], [0]).is_empty()
}

// Clip 11 has 92, and keeps 13.8 of it rounded up.
test "under return, a clip with no links keeps its percentage and hands back the rest" {
  var section = section_with([(11, 1)])
  section.absorb(Bundle { clips: [10, 11], credits: [100, 7] })
  section.spread(15, :return)
  expect section.kept == [15, 14] and section.handed_back == 78
  expect section.pack([10], [0]).is_empty()
}

// An eighth of 160 is 20. The second sweep gets there, though 40 has been handed back.
test "what's handed back doesn't prolong the sweeps" {
  var section = section_with([(10, 1)])
  section.absorb(Bundle { clips: [10, 11], credits: [80, 80] })
  section.spread(50, :return)
  expect section.kept == [60, 40] and section.loose == [20, 0] and section.handed_back == 40
}

test "a clip that links to itself is swept until an eighth is left" {
  var section = section_with([(10, 1)])
  section.absorb(Bundle { clips: [10], credits: [80] })
  section.spread(50, :keep)
  expect section.kept == [70, 0]
  expect section.pack([10], [0]) == [parcel(0, 10, 10)]
}

test "credit for another section's clip is packed with what's newly passed to it" {
  var section = section_with([(25, 1)])
  section.absorb(Bundle { clips: [25], credits: [5] })
  section.absorb(Bundle { clips: [10], credits: [10] })
  section.spread(50, :keep)
  expect section.pack([10, 20], [0, 0]) == [parcel(1, 25, 10)]
}

test "what's dealt to a section travels in the one parcel to it, with or without other credit" {
  var section = section_with([(25, 1)])
  section.absorb(Bundle { clips: [25], credits: [5] })
  expect section.pack([10, 20, 30], [3, 4, 0])
    == [Parcel { to: 0, bundle: Bundle {}, dealt: 3 }, Parcel { ..parcel(1, 25, 5), dealt: 4 }]
}

test "a parcel for an unknown clip is refused" {
  var section = section_with([(25, 1)])
  clip = each(9, 12, 26)
  expect section.absorb(Bundle { clips: [clip], credits: [5] }) fails UnknownClip { .. }
}

test "the largest amount and times don't overflow" {
  var section = section_with([(3, Int.max_value() - 1), (11, 1)])
  section.absorb(Bundle { clips: [10], credits: [Int.max_value()] })
  section.spread(1, :keep)
  expect section.kept.sum() + section.loose.sum() == Int.max_value()
}

test "find_from agrees with a plain search" {
  clips = List<ClipId>.filled_by(70, i => i * 2)
  for start in 0..clips.size {
    for clip in start * 2..145 { expect find_from(clips, start, clip) == clips.find(clip) }
  }
}
