// A slow, plain job that holds everything in memory. It calls none of the program's code.

pub data Watch { clip: Int, next: Int, times: Int }
pub data Seed { clip: Int, weight: Int }

// `parcels` has the credit on its way from a section to a clip. A parcel is removed when it's
// absorbed. `dealt` has the credit that one section has dealt to another, or to itself.
pub type Model {
  watches: List<Watch>,
  keep: Int,
  returns: Bool,
  start: Int,
  weights: Map<Int, Int> = Map(),
  sections: List<List<Int>> = [],
  kept: Map<Int, Int> = Map(),
  waiting: Map<Int, Int> = Map(),
  parcels: Map<(Int, Int), Int> = Map(),
  dealt: Map<(Int, Int), Int> = Map(),
  handed_back: Int = 0,
  steps: Int = 0,
}

pub fn Model.new(
  watches: [Watch],
  keep: Int,
  credit: Int,
  section_size: Int,
  dead_ends: Str,
  lone_clips: [Int] = [],
  seeds: [Seed] = [],
) -> Model {
  linked = watches.map(watch => watch.clip) + watches.map(watch => watch.next)
  clips = Set.of(linked + lone_clips + seeds.map(seed => seed.clip)).keys().sorted()
  returns = dead_ends == "return"
  var model = Model { watches: copy watches, keep, returns, start: credit * clips.size }
  var size = section_size
  for clip in clips {
    if size >= section_size {
      model.sections.push([])
      size = 0
    }

    model.sections[model.sections.size - 1].push(clip)
    size += 1 + model.links(clip).size
    model.kept[clip] = 0
    model.waiting[clip] = 0
    model.weights[clip] = if seeds.is_empty() { 1 } else { 0 }
  }

  for seed in seeds { model.weights[seed.clip] += seed.weight }
  model.deal_among(clips, credit * clips.size)
  model
}

// What the first `count` receivers get between them.
fn dealt_to_first(count: Int, amount: Int, weights: [Int]) -> Int {
  if amount == 0 { 0 } else { amount * weights[..count].sum() / weights.sum() }
}

fn deal(amount: Int, weights: [Int]) -> List<Int> {
  List.filled_by(
    weights.size,
    at => dealt_to_first(at + 1, amount, weights) - dealt_to_first(at, amount, weights),
  )
}

fn Model.deal_among(edit self, clips: [Int], amount: Int) {
  for at, part in deal(amount, clips.map(clip => @weights[clip])) { @waiting[clips[at]] += part }
}

fn Model.links(self, clip: Int) -> Map<Int, Int> {
  var links = Map<Int, Int>()
  for watch in @watches {
    if watch.clip == clip { links.get_or_insert(watch.next, 0) += watch.times }
  }

  links
}

fn Model.waiting_at(self, clips: [Int]) -> Int { clips.sum(clip => @waiting[clip]) }

fn Model.parceled_to(self, clips: [Int]) -> Int {
  @parcels.entry_list().sum(entry => if clips.has(entry.key.1) { entry.value } else { 0 })
}

fn Model.dealt_where(self, counts: fn(Int, Int) -> Bool) -> Int {
  @dealt.entry_list().sum(entry => if counts(entry.key.0, entry.key.1) { entry.value } else { 0 })
}

fn Model.all_waiting(self) -> Int {
  @waiting.values().sum() + @dealt_where((from, to) => from == to)
}

fn Model.all_parceled(self) -> Int {
  @parcels.values().sum() + @dealt_where((from, to) => from != to)
}

pub fn Model.unsettled(self) -> Int { @all_waiting() + @all_parceled() }

// Does nothing if the job is done.
pub fn Model.step(edit self) {
  if @unsettled() == 0 { return }
  @steps += 1
  amounts = List.filled_by(@sections.size, at => {
    @waiting_at(@sections[at]) + @parceled_to(@sections[at]) + @dealt_where((_, to) => to == at)
  })

  section = amounts.find_where(amount => amount == amounts.max()) else panic("there's a section")
  clips = copy @sections[section]

  for entry in @parcels.entry_list() {
    if clips.has(entry.key.1) { @waiting[entry.key.1] += entry.value }
  }

  @parcels.retain((key, _) => not clips.has(key.1))
  @deal_among(clips, @dealt_where((_, to) => to == section))
  @dealt.retain((key, _) => key.1 != section)

  while @waiting_at(clips) * 8 > amounts[section] {
    for clip in clips { @pass_on(section, clip) }
  }

  weights = @sections.map(own => own.sum(clip => @weights[clip]))
  for to, part in deal(@handed_back, weights) { @dealt.get_or_insert((section, to), 0) += part }
  @handed_back = 0
}

fn Model.pass_on(edit self, section: Int, clip: Int) {
  links = @links(clip)
  amount = @waiting[clip]
  keep = if links.is_empty() and not @returns { amount } else { (amount * @keep + 99) / 100 }
  @kept[clip] += keep
  @waiting[clip] -= keep
  if links.is_empty() { @handed_back += replace(edit @waiting[clip], 0) }
  for next, times in links {
    share = (amount - keep) * times / links.values().sum()
    @waiting[clip] -= share
    if @sections[section].has(next) {
      @waiting[next] += share
    } else {
      @parcels.get_or_insert((section, next), 0) += share
    }
  }
}

// The lines of `status` that say where the credit is.
pub fn Model.balance(self) -> Text {
  "steps {@steps}\nstart {@start}\nkept {@kept.values().sum()}\n"
    + "waiting {@all_waiting()}\nparceled {@all_parceled()}\n"
}

// Each of `adjustments` is a line of `--adjust`, with a clip and its percentage.
pub fn Model.ranking(self, adjustments: [(Int, Int)] = []) -> Text {
  var text = "# step {@steps}\n# start {@start}\n# unsettled {@unsettled()}\n"
  text.add("# rank\tclip\tscore\tabove-next\n")
  percents = Map.of(@kept.keys(), clip => {
    (clip, adjustments.last_where(line => line.0 == clip)?.1 else 100)
  })

  shown = Map.of(@kept.keys(), clip => (clip, @kept[clip] * percents[clip] / 100))
  remaining = @kept.keys().filter(clip => percents[clip] > 0)
  clips = remaining.sorted_by(clip => (-shown[clip], clip))
  for index, clip in clips {
    stays_above = clips[index + 1..].all(below => {
      (@kept[below] + @unsettled()) * percents[below] / 100 < shown[clip]
    })

    label = match clips.get(index + 1) {
      some(next) if shown[clip] > shown[next] + @unsettled() and stays_above => "certain"
      some(_) => "uncertain"
      none => "-"
    }

    text.add("{index + 1}\t{clip}\t{shown[clip]}\t{label}\n")
  }

  text
}
