// Makes a new job from a list of links and any seeds, which can be in any order and larger than
// memory.
import clock { random_id }
import error
import io
import ./blocks { Place }
import ./credit { ClipId, Credit, DeadEnds, KeepPercent, Times, Weight, Whole }
import ./graph
import ./graph_file { Plan }
import ./inputs { Link }
import ./job_folder
import ./ledger { Summary }
import ./section { Bundle, Parcel }
import ./section_writer
import ./sorter { Sorted, Sorter }

// `section_size` is the number of clips and links at which a section is full.
pub data Settings {
  credit_per_clip: Credit,
  keep_percent: KeepPercent,
  section_size: Int,
  dead_ends: DeadEnds,
}

pub fn create_job(
  path: Path,
  take input: io.Reader,
  settings: Settings,
  take seed_input: io.Reader? = none,
) {
  folder = job_folder.claim_folder(path)
  _lock = job_folder.lock_job(folder)
  if job_folder.has_job(folder) {
    _ = graph_file.read_plan(folder)  // If that job has lost its graph, this says so.
    fail error.other("the folder already has a job")
  }

  // An import that was interrupted may have left some sections.
  folder.remove_tree(job_folder.sections_name)
  folder.make_folders(job_folder.sections_name)

  var rows = sorter.new<Link?>(folder), seeds: Seeds? = none
  if take seed_input is some(reader) { seeds = read_seeds(folder, reader, edit rows) }
  read_links(input, edit rows)
  var links = rows.finish()

  // A clip's part of the starting amount depends on how many clips there are in all.
  if edit seeds is some(given) { given.start = starting_amount(settings, links.count_keys()) }

  folder.save_with(job_folder.graph_name, add => {
    var cutter = Cutter {
      folder,
      settings,
      seeds: seeds.take(),
      job_id: random_id(Int.max_value()),
    }

    each_clip(edit links, (clip, next) => {
      if cutter.builder.size() >= settings.section_size { add(cutter.cut()) }
      cutter.add(clip, next)
    })

    add(cutter.finish())
  })
}

fn starting_amount(settings: Settings, clip_count: Size) -> Credit {
  settings.credit_per_clip.checked_mul(clip_count)
    else fail error.other("the credit adds up to more than {Int.max_value()}, so lower --credit")
}

// Each row's key is a clip, and `whole` adds up their weights. `start` is the amount to deal among
// them, and `dealt_to` is the weight of the clips that have had their part.
type Seeds { rows: Sorted<Weight>, whole: Whole, start: Credit = 0, dealt_to: Weight = 0 }

// Also adds a row to `links` for each clip, so that it joins the job.
fn read_seeds(folder: io.Folder, take input: io.Reader, edit links: Sorter<Link?>) -> Seeds {
  var rows = sorter.new<Weight>(folder), total: Weight = 0
  inputs.each_seeds_line(input, seed => {
    total = total.checked_add(seed.weight)
      else fail error.other("the weights of the seeds add up to more than {Int.max_value()}")
    rows.add(seed.clip, seed.weight)
    links.add(seed.clip, none)
  })

  whole = Whole.of(total) else fail error.other("the weights of the seeds add up to 0")
  Seeds { rows: rows.finish(), whole }
}

// Adds up a clip's rows. This has to be asked of every clip, in ascending order.
fn Seeds.take_weight(edit self, clip: ClipId) -> Weight {
  var weight: Weight = 0
  while @rows.peek_key() == clip and @rows.next() is some(row) { weight += row.value }
  weight
}

// Returns the starting credit of the next clips, which have these weights.
fn Seeds.deal_next(edit self, weights: [Weight]) -> List<Credit> {
  parts = credit.deal_to_some(@start, weights, @dealt_to, @whole)
  @dealt_to += weights.sum()
  parts
}

// Each row's key is a clip. It has one of that clip's links, or none if it only says that the clip
// exists, as it must for one that's only ever linked to.
fn read_links(take input: io.Reader, edit links: Sorter<Link?>) {
  inputs.each_links_line(input, line => {
    links.add(line.clip, line.link)
    if line.link is some(link) { links.add(link.to, none) }
  })
}

// Visits the clips in ascending order, each with its total times for each clip that it links to.
fn each_clip<E>(edit links: Sorted<Link?>, visit: fn(ClipId, Map<ClipId, Times>) fails E) {
  var current: ClipId? = none, next = Map<ClipId, Times>(), whole = 0
  while links.next() is some(row) {
    if current is some(clip) and clip != row.key {
      visit(clip, next)
      (next, whole) = (Map(), 0)
    }

    current = row.key
    link = row.value else continue
    whole = whole.checked_add(link.times)
      else fail error.other("the TIMES of clip {row.key} add up to more than {Int.max_value()}")
    next[link.to] = (next.get(link.to) else 0) + link.times
  }

  visit(current else fail error.other("the input has no clips"), next)
}

// Cuts the clips into sections. Its methods return the next bytes of the graph's file.
type Cutter {
  folder: read io.Folder,
  settings: Settings,
  seeds: Seeds?,
  job_id: Int,
  builder: graph.Builder = graph.Builder(),
  writer: blocks.Writer = blocks.Writer(),
  start: Credit = 0,
  clip_count: Size = 0,
  link_count: Size = 0,
  starts: List<ClipId> = [],
  graphs: List<Place> = [],
  weights: List<Weight> = [],
}

fn Cutter.add(edit self, clip: ClipId, next: Map<ClipId, Times>) {
  @clip_count += 1
  @start = starting_amount(@settings, @clip_count)
  @link_count += next.size
  weight: Weight? = if edit @seeds is some(seeds) { seeds.take_weight(clip) } else { none }
  @builder.add_clip(clip, weight)
  for to, times in next { @builder.add_link(to, times) }
}

// Ends a section, and saves its first file, in which all of its clips' credit is waiting.
fn Cutter.cut(edit self) -> List<u8> {
  links = replace(edit @builder, graph.Builder()).finish()
  clips = links.own_clips()
  section = @starts.size
  scores = Bundle { clips, credits: List.filled(clips.size, 0) }
  credits = if edit @seeds is some(seeds) {
    seeds.deal_next(links.weights)
  } else {
    List.filled(clips.size, @settings.credit_per_clip)
  }

  place = @writer.add(links)
  waiting = Parcel { to: section, bundle: Bundle { clips, credits } }
  blank = Summary.blank(@job_id, section, place.checksum)
  (contents, _) = section_writer.encode_section(blank, scores, [waiting])
  section_writer.save_section(@folder, section, contents)

  @starts.push(clips[0])
  @graphs.push(place)
  @weights.push(links.clip_weights().sum())
  @writer.take_output()
}

fn Cutter.finish(edit self) -> List<u8> {
  last_section = @cut()
  last_section + @writer.finish(Plan {
    start: @start,
    keep_percent: @settings.keep_percent,
    clip_count: @clip_count,
    link_count: @link_count,
    starts: @starts,
    graphs: @graphs,
    job_id: @job_id,
    dead_ends: @settings.dead_ends,
    weights: @weights,
  })
}
