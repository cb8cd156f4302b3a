// Reads the graph's file, which the import writes and nothing changes.
import bytes { Bytes }
import io
import ./blocks { Place }
import ./credit { ClipId, Credit, DeadEnds, KeepPercent, Weight }
import ./graph { Graph }
import ./job_folder { damaged, graph_name, has_job, no_job, sections_name }

// The index of the graph's file. For each section, `starts` has its first clip, and `graphs` has
// the place of its links. `job_id` is random, and is none if the job is from before there were ids.
// `weights` has what each section's clips weigh together. A job from before there were seeds has
// none, and needs none, since its dead ends hand nothing back.
pub data Plan is Bytes {
  start: Credit,
  keep_percent: KeepPercent,
  clip_count: Size,
  link_count: Size,
  starts: List<ClipId>,
  graphs: List<Place>,
  job_id: Int? = none,
  dead_ends: DeadEnds = :keep,
  weights: List<Weight> = [],
}
  where not starts.is_empty()
    and starts.size == graphs.size
    and (dead_ends == :keep or weights.size == starts.size)

pub fn read_plan(folder: io.Folder) -> Plan {
  if not has_job(folder) { fail no_job(folder.name) }
  file = folder.open(graph_name) catch io.Error { reason: :missing, .. } {
    fail damaged(folder, graph_name, "is missing")
  }

  // The import makes this folder before the graph's file.
  if not folder.exists(sections_name) { fail damaged(folder, "{sections_name}/", "is missing") }
  blocks.read_index<Plan>(file)
}

pub fn read_graph(folder: io.Folder, plan: Plan, section: Size) -> Graph {
  blocks.read_block<Graph>(folder.open(graph_name), plan.graphs[section])
}
