// The rule for how credit flows within a section, slot by slot. Only claims use it, and it calls
// none of the code that they're about.
import ./graph { Graph }

// A section's scores, and the loose credit in each of its slots.
pub spec data Holdings { kept: List<Int>, loose: List<Int> }

pub spec data Sweeps { count: Int }

// Whether some number of whole sweeps turns `before` into `after`.
pub spec fn flows_to(graph: Graph, percent: Int, before: Holdings, after: Holdings) -> Bool {
  any sweeps: Sweeps { after == after_sweeps(graph, percent, before, sweeps.count) }
}

pub spec fn after_sweeps(graph: Graph, percent: Int, before: Holdings, count: Int) -> Holdings {
  if count <= 0 { return before }
  after_turns(graph, percent, after_sweeps(graph, percent, before, count - 1), graph.link_ends.size)
}

// In a sweep, each of the section's own clips takes a turn, in order.
pub spec fn after_turns(graph: Graph, percent: Int, before: Holdings, count: Int) -> Holdings {
  if count <= 0 { return before }
  after_turn(graph, percent, after_turns(graph, percent, before, count - 1), count - 1)
}

// The clip keeps its part, and each of its links takes a share of the rest to its target. Whatever
// isn't kept or shared stays where it was.
pub spec fn after_turn(graph: Graph, percent: Int, before: Holdings, own: Int) -> Holdings {
  home = graph.first_own + own
  turn = turn_of(graph, percent, own, before.loose.get(home) else 0)
  Holdings {
    kept: range_list(0, before.kept.size)
      .map(i => before.kept[i] + if i == own { turn.keep } else { 0 }),
    loose: range_list(0, before.loose.size).map(slot => {
      given = if slot == home { turn.keep + turn.shared(graph, turn.end) } else { 0 }
      before.loose[slot] - given + turn.shared_with(graph, turn.end, slot)
    }),
  }
}

// The clip's links are those from `first` up to `end`, and `whole` is their weight.
pub spec data Turn { keep: Int, passed: Int, first: Int, end: Int, whole: Int }

// A clip keeps its percentage, rounded up, or everything if it has no links.
pub spec fn turn_of(graph: Graph, percent: Int, own: Int, amount: Int) -> Turn {
  first = graph.link_ends.get(own - 1) else 0
  end = graph.link_ends.get(own) else 0
  keep = if first >= end { amount } else { (amount * percent + 99) / 100 }
  whole = range_list(first, end).sum(link => graph.weights.get(link) else 0)
  Turn { keep, passed: amount - keep, first, end, whole }
}

// A link's share is in proportion to its weight, and rounds down.
pub spec fn Turn.share(self, graph: Graph, link: Int) -> Int {
  if @whole > 0 { @passed * (graph.weights.get(link) else 0) / @whole } else { 0 }
}

// The shares of the clip's links that come before `end`.
pub spec fn Turn.shared(self, graph: Graph, end: Int) -> Int {
  range_list(@first, end).sum(link => @share(graph, link))
}

pub spec fn Turn.shared_with(self, graph: Graph, end: Int, slot: Int) -> Int {
  range_list(@first, end)
    .sum(link => if graph.targets.get(link) == slot { @share(graph, link) } else { 0 })
}
