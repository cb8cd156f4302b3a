// The files in a job's folder:
//
//     graph        each section's links, and the plan. The job exists once this does.
//     sections/N   section N's scores, the parcels that it sent, and its summary.
//     ranking.tsv  the ranking from the end of the latest run. Nothing reads it.
//     scores-job   marks the folder as this program's.
//
// A step is committed by replacing one section's file, so a crash can't leave half of one.
import bytes { Bytes }
import error
import file_changes
import file_trees
import io
import ./blocks { Damaged, Place }
import ./credit { ClipId, Credit, DeadEnds, KeepPercent, Weight }
import ./graph { Graph }
import ./ledger { Label, Summary }
import ./section { Bundle, Parcel }
import ./sorter

// The index of the graph's file. For each section, `starts` has its first clip, and `graphs` has
// the place of its links. `job_id` is random, and is none if the job is from before there were ids.
// `weights` has what each section's clips weigh together. A job from before there were seeds has
// none, and needs none, since its dead ends hand nothing back.
pub data Plan is Bytes {
  start: Credit,
  keep_percent: KeepPercent,
  clip_count: Size,
  link_count: Size,
  starts: List<ClipId>,
  graphs: List<Place>,
  job_id: Int? = none,
  dead_ends: DeadEnds = :keep,
  weights: List<Weight> = [],
}
  where not starts.is_empty()
    and starts.size == graphs.size
    and (dead_ends == :keep or weights.size == starts.size)

pub const graph_name = "graph"
pub const sections_name = "sections"
pub const ranking_name = "ranking.tsv"
const marker_name = "scores-job"

pub fn section_name(section: Size) -> Text { "{sections_name}/{section}" }

// A command opens its job's folder once, and reaches every file through that. So it stays with the
// job that it began on and locked, even if another is moved to the same path.
pub fn open_folder(path: Path) -> io.Folder {
  io.Folder.open_to_edit(path) catch io.Error { reason: :missing, .. } {
    fail no_job(path.display())
  }
}

// Opens a folder for an import. It has to be new, empty or this program's already.
pub fn claim_folder(path: Path) -> io.Folder {
  folder = io.Folder.open_or_create(path)
  file_changes.claim_folder(path, marker_name, "This folder holds a ranking job.") catch e {
    if e.reason == :not_empty and folder.exists(marker_name) and has_job(folder) {
      fail damaged(folder, marker_name, "has been changed")
    }

    fail e
  }

  // The claim goes by the path, which may have led to another folder by then.
  if not folder.exists(marker_name) { fail folder.error("", :changed) }
  folder
}

fn no_job(name: Str) -> error.Error { error.other("there's no job in {name}") }

// Only one command at a time may change a job. The kernel releases the lock if it's killed.
pub fn lock_job(folder: io.Folder) -> io.Lock {
  folder.lock(0s) catch io.Error { reason: :busy, .. } {
    fail error.other("the job is busy with another command")
  }
}

// A run that was killed may have renamed a section's file without syncing the folder. That step has
// to be durable before another builds on it, or a power cut could keep just the later one. The
// same goes for an import that was killed as it ended.
pub fn prepare_to_resume(folder: io.Folder) {
  sync_and_tidy(folder)
  sync_and_tidy(folder.subfolder(sections_name))
}

// The job is locked, so any file that's unfinished was left by a command that was killed.
fn sync_and_tidy(folder: io.Folder) {
  folder.sync()
  for name in folder.list_names() {
    if file_trees.is_unfinished(name) or name.starts_with(sorter.file_prefix) {
      folder.remove(name, durable: false)
    }
  }
}

// An interrupted import has no graph, and isn't a job. But if a run has left its work in the
// folder, that's a job that has lost its graph.
pub fn has_job(folder: io.Folder) -> Bool {
  if folder.exists(graph_name) { return true }
  folder.exists(marker_name) and (folder.exists(ranking_name) or has_taken_a_step(folder))
}

// An import that's starting over may be removing the sections meanwhile.
fn has_taken_a_step(folder: io.Folder) -> Bool {
  names = folder.list_names(sections_name) catch io.Error { reason: :missing, .. } { return false }
  for section in names.filter_map(name => Size.of(try name.parse_digits(10))) {
    file = folder.open(section_name(section)) catch io.Error { reason: :missing, .. } { continue }
    if blocks.read_index<Summary>(file).step > 0 { return true }
  }

  false
}

pub fn read_plan(folder: io.Folder) -> Plan {
  if not has_job(folder) { fail no_job(folder.name) }
  file = folder.open(graph_name) catch io.Error { reason: :missing, .. } {
    fail damaged(folder, graph_name, "is missing")
  }

  // The import makes this folder before the graph's file.
  if not folder.exists(sections_name) { fail damaged(folder, "{sections_name}/", "is missing") }
  blocks.read_index<Plan>(file)
}

pub fn read_graph(folder: io.Folder, plan: Plan, section: Size) -> Graph {
  blocks.read_block<Graph>(folder.open(graph_name), plan.graphs[section])
}

pub fn damaged(folder: io.Folder, name: Str, problem: LogLine) -> Damaged {
  Damaged { problem: "{folder.name_of(name)} {problem}" }
}

// Returns the contents of a section's file, and the summary that's in them. That's `blank`, which
// says whose file it is and which step wrote it, with these scores and parcels filled in.
pub fn encode_section(blank: Summary, scores: Bundle, parcels: [Parcel]) -> (List<u8>, Summary) {
  claim result.1
    == Summary { ..blank, kept: result.1.kept, scores: result.1.scores, parcels: result.1.parcels }
  claim every count: Size {
    if parcels.all(parcel => parcel.to < count) { result.1.fits(blank.section, count) }
  }

  claim result.1.kept == scores.credits.sum()
  claim result.1.total() == scores.credits.sum() + parcels.sum(parcel => parcel.total())

  // Each parcel's label has its receiver and its credit.
  claim result.1.parcels.size == parcels.size and every i, label in result.1.parcels {
    label.to == parcels[i].to
      and label.credit == parcels[i].total()
      and label.dealt == parcels[i].dealt
  }

  // The contents have the summary, and the scores and each parcel where it says that they are.
  claim blocks.has_index(result.0, result.1) and blocks.has_block(result.0, result.1.scores, scores)
  claim every i, label in result.1.parcels {
    blocks.has_block(result.0, label.place, parcels[i].bundle)
  }

  var writer = blocks.Writer(), labels = List<Label>()
  for done, Parcel { to, bundle, dealt } in parcels {
    invariant labels.size == done and writer.size == writer.output.size
    invariant every i, label in labels {
      blocks.has_block(writer.output, label.place, parcels[i].bundle)
    }

    place = writer.add(bundle)
    labels.push(Label {
      from: blank.section,
      to,
      step: blank.step,
      credit: bundle.credits.sum() + dealt,
      place,
      dealt,
    })
  }

  place = writer.add(scores)
  summary = Summary { ..blank, kept: scores.credits.sum(), scores: place, parcels: labels }
  (writer.finish(summary), summary)
}

// Replaces the file atomically and durably, once no reader is taking a snapshot.
pub fn save_section(folder: io.Folder, section: Size, contents: [u8]) {
  claim never uses files except [io.Folder.subfolder, io.Folder.lock, io.Folder.save]
  claim before io.Folder.save(_, name, saved, _, durable) {
    name == "sections/{section}"
      and saved == contents
      and durable
      and io.Folder.lock(shared: false) returned _
  }

  claim if succeeds { io.Folder.save.calls.size == 1 and io.Folder.save returned _ }

  _lock = folder.subfolder(sections_name).lock()
  folder.save(section_name(section), contents)
}
