// The rule for how credit flows within a section, slot by slot. Only claims use it, and it calls
// none of the code that they're about.
import ./credit { DeadEnds }
import ./graph { Graph }

// A section's scores, the loose credit in each of its slots, and what its dead ends handed back.
pub spec data Holdings { kept: List<Int>, loose: List<Int>, handed_back: Int }

pub spec data Rule { percent: Int, dead_ends: DeadEnds }

pub spec data Sweeps { count: Int }

// Whether some number of whole sweeps turns `before` into `after`.
pub spec fn flows_to(graph: Graph, rule: Rule, before: Holdings, after: Holdings) -> Bool {
  any sweeps: Sweeps { after == after_sweeps(graph, rule, before, sweeps.count) }
}

pub spec fn after_sweeps(graph: Graph, rule: Rule, before: Holdings, count: Int) -> Holdings {
  if count <= 0 { return before }
  after_turns(graph, rule, after_sweeps(graph, rule, before, count - 1), graph.link_ends.size)
}

// In a sweep, each of the section's own clips takes a turn, in order.
pub spec fn after_turns(graph: Graph, rule: Rule, before: Holdings, count: Int) -> Holdings {
  if count <= 0 { return before }
  after_turn(graph, rule, after_turns(graph, rule, before, count - 1), count - 1)
}

// The clip keeps its part, and each of its links takes a share of the rest to its target. Whatever
// isn't kept, shared or handed back stays where it was.
pub spec fn after_turn(graph: Graph, rule: Rule, before: Holdings, own: Int) -> Holdings {
  home = graph.first_own + own
  turn = turn_of(graph, rule, own, before.loose.get(home) else 0)
  Holdings {
    kept: range_list(0, before.kept.size)
      .map(i => before.kept[i] + if i == own { turn.keep } else { 0 }),
    loose: range_list(0, before.loose.size).map(slot => {
      given = if slot == home {
        turn.keep + turn.handed_back() + turn.shared(graph, turn.end)
      } else {
        0
      }

      before.loose[slot] - given + turn.shared_with(graph, turn.end, slot)
    }),
    handed_back: before.handed_back + turn.handed_back(),
  }
}

// The clip's links are those from `first` up to `end`, and `whole` adds up their times.
pub spec data Turn { keep: Int, passed: Int, first: Int, end: Int, whole: Int }

// A clip keeps its percentage, rounded up, or everything if it has no links and dead ends keep.
pub spec fn turn_of(graph: Graph, rule: Rule, own: Int, amount: Int) -> Turn {
  first = graph.link_ends.get(own - 1) else 0
  end = graph.link_ends.get(own) else 0
  keep = if first >= end and rule.dead_ends == :keep {
    amount
  } else {
    (amount * rule.percent + 99) / 100
  }

  whole = range_list(first, end).sum(link => graph.times.get(link) else 0)
  Turn { keep, passed: amount - keep, first, end, whole }
}

// A clip with no links hands back all that it doesn't keep.
pub spec fn Turn.handed_back(self) -> Int {
  if @first >= @end { @passed } else { 0 }
}

// A link's share is in proportion to its times, and rounds down.
pub spec fn Turn.share(self, graph: Graph, link: Int) -> Int {
  if @whole > 0 { @passed * (graph.times.get(link) else 0) / @whole } else { 0 }
}

// The shares of the clip's links that come before `end`.
pub spec fn Turn.shared(self, graph: Graph, end: Int) -> Int {
  range_list(@first, end).sum(link => @share(graph, link))
}

pub spec fn Turn.shared_with(self, graph: Graph, end: Int, slot: Int) -> Int {
  range_list(@first, end)
    .sum(link => if graph.targets.get(link) == slot { @share(graph, link) } else { 0 })
}

// Take any slots that have no credit, and that no link leads to except from one another. However
// many sweeps there are, they get none, and their scores stay as they were.
pub proof fn unreached_get_nothing(
  graph: Graph,
  rule: Rule,
  before: Holdings,
  count: Int,
  slots: [Int],
) {
  require are_unreached(graph, slots), got_nothing(graph, before, before, slots)
  claim got_nothing(graph, before, after_sweeps(graph, rule, before, count), slots)

  if count > 0 {
    unreached_get_nothing(graph, rule, before, count - 1, slots)
    turns_miss_unreached(
      graph,
      rule,
      after_sweeps(graph, rule, before, count - 1),
      graph.link_ends.size,
      slots,
    )
  }
}

proof fn turns_miss_unreached(
  graph: Graph,
  rule: Rule,
  before: Holdings,
  count: Int,
  slots: [Int],
) {
  require are_unreached(graph, slots),
    got_nothing(graph, before, before, slots),
    count <= graph.link_ends.size
  claim got_nothing(graph, before, after_turns(graph, rule, before, count), slots)

  if count > 0 {
    turns_miss_unreached(graph, rule, before, count - 1, slots)
    turn_misses_unreached(
      graph,
      rule,
      after_turns(graph, rule, before, count - 1),
      count - 1,
      slots,
    )
  }
}

proof fn turn_misses_unreached(graph: Graph, rule: Rule, before: Holdings, own: Int, slots: [Int]) {
  require are_unreached(graph, slots),
    got_nothing(graph, before, before, slots),
    0 <= own < graph.link_ends.size
  claim got_nothing(graph, before, after_turn(graph, rule, before, own), slots)
}

pub spec fn are_unreached(graph: Graph, slots: [Int]) -> Bool {
  every own, end in graph.link_ends {
    slots.has(graph.first_own + own) or every link in (graph.link_ends.get(own - 1) else 0)..end {
      every slot in slots { graph.targets.get(link) != slot }
    }
  }
}

pub spec fn got_nothing(graph: Graph, before: Holdings, after: Holdings, slots: [Int]) -> Bool {
  every slot in slots {
    own = slot - graph.first_own
    (after.loose.get(slot) else 0) == 0 and after.kept.get(own) == before.kept.get(own)
  }
}
