// Makes a new job from a list of links, which can be in any order and larger than memory.
import clock { random_id }
import error
import io
import ./blocks { Place }
import ./credit { ClipId, Credit, KeepPercent, Weight }
import ./edges { Link }
import ./graph
import ./section { Bundle, Parcel }
import ./sorter { Sorted }
import ./store { Plan }

// `section_size` is the number of clips and links at which a section is full.
pub data Settings { credit_per_clip: Credit, keep_percent: KeepPercent, section_size: Int }

pub fn create_job(path: Path, take input: io.Reader, settings: Settings) {
  folder = store.claim_folder(path)
  _lock = store.lock_job(folder)
  if store.has_job(folder) {
    _ = store.read_plan(folder)  // If that job has lost its graph, this says so.
    fail error.other("the folder already has a job")
  }

  // An import that was interrupted may have left some sections.
  folder.remove_tree(store.sections_name)
  folder.make_folders(store.sections_name)

  var links = read_links(folder, input)
  folder.save_with(store.graph_name, add => {
    var cutter = Cutter { folder, settings, job_id: random_id(Int.max_value()) }
    each_clip(edit links, (clip, next) => {
      if cutter.builder.size() >= settings.section_size { add(cutter.cut()) }
      cutter.add(clip, next)
    })

    add(cutter.finish())
  })
}

// Each row's key is a clip. It has one of that clip's links, or none if it only says that the clip
// exists, as it must for one that's only ever linked to.
fn read_links(folder: io.Folder, take input: io.Reader) -> Sorted<Link?> {
  var links = sorter.new<Link?>(folder), line_number = 0
  input.each_line(text => {
    line_number += 1
    parsed = edges.parse(text) catch e { fail error.other("line {line_number}: {e.message}") }
    line = parsed else return
    links.add(line.clip, line.link)
    if line.link is some(link) { links.add(link.to, none) }
  })

  links.finish()
}

// Visits the clips in ascending order, each with its total weight for each clip that it links to.
fn each_clip<E>(edit links: Sorted<Link?>, visit: fn(ClipId, Map<ClipId, Weight>) fails E) {
  var current: ClipId? = none, next = Map<ClipId, Weight>(), whole = 0
  while links.next() is some(row) {
    if current is some(clip) and clip != row.key {
      visit(clip, next)
      (next, whole) = (Map(), 0)
    }

    current = row.key
    link = row.value else continue
    whole = whole.checked_add(link.weight)
      else fail error.other("the TIMES of clip {row.key} add up to more than {Int.max_value()}")
    next[link.to] = (next.get(link.to) else 0) + link.weight
  }

  visit(current else fail error.other("the input has no clips"), next)
}

// Cuts the clips into sections. Its methods return the next bytes of the graph's file.
type Cutter {
  folder: read io.Folder,
  settings: Settings,
  job_id: Int,
  builder: graph.Builder = graph.Builder(),
  writer: blocks.Writer = blocks.Writer(),
  start: Credit = 0,
  clip_count: Size = 0,
  link_count: Size = 0,
  starts: List<ClipId> = [],
  graphs: List<Place> = [],
}

fn Cutter.add(edit self, clip: ClipId, next: Map<ClipId, Weight>) {
  @start = @start.checked_add(@settings.credit_per_clip)
    else fail error.other("the credit adds up to more than {Int.max_value()}, so lower --credit")
  @clip_count += 1
  @link_count += next.size
  @builder.add_clip(clip)
  for to, weight in next { @builder.add_link(to, weight) }
}

// Ends a section, and saves its first file, in which all of its clips' credit is waiting.
fn Cutter.cut(edit self) -> List<u8> {
  links = replace(edit @builder, graph.Builder()).finish()
  clips = links.own_clips()
  section = @starts.size
  scores = Bundle { clips, credits: List.filled(clips.size, 0) }
  bundle = Bundle { clips, credits: List.filled(clips.size, @settings.credit_per_clip) }
  place = @writer.add(links)
  waiting = Parcel { to: section, bundle }
  stamp = store.Stamp {
    job_id: @job_id,
    section,
    graph_checksum: place.checksum,
    step: 0,
    step_sum: 0,
  }

  (contents, _) = store.encode_section(stamp, scores, [waiting])
  store.save_section(@folder, section, contents)

  @starts.push(clips[0])
  @graphs.push(place)
  @writer.take_output()
}

fn Cutter.finish(edit self) -> List<u8> {
  last_section = @cut()
  last_section + @writer.finish(Plan {
    start: @start,
    keep_percent: @settings.keep_percent,
    clip_count: @clip_count,
    link_count: @link_count,
    starts: @starts,
    graphs: @graphs,
    job_id: @job_id,
  })
}
