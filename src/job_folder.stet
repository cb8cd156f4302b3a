// Opens, locks and tidies a job's folder, which has these files:
//
//     graph        each section's links, and the plan. The job exists once this does.
//     sections/N   section N's scores, the parcels that it sent, and its summary.
//     ranking.tsv  the ranking from the end of the latest run. Nothing reads it.
//     scores-job   marks the folder as this program's.
import error
import file_changes
import file_trees
import io
import ./blocks { Damaged }
import ./ledger { Summary }
import ./sorter

pub const graph_name = "graph"
pub const sections_name = "sections"
pub const ranking_name = "ranking.tsv"
const marker_name = "scores-job"

pub fn section_name(section: Size) -> Text { "{sections_name}/{section}" }

// A command opens its job's folder once, and reaches every file through that. So it stays with the
// job that it began on and locked, even if another is moved to the same path.
pub fn open_folder(path: Path) -> io.Folder {
  io.Folder.open_to_edit(path) catch io.Error { reason: :missing, .. } {
    fail no_job(path.display())
  }
}

// Opens a folder for an import. It has to be new, empty or this program's already.
pub fn claim_folder(path: Path) -> io.Folder {
  folder = io.Folder.open_or_create(path)
  file_changes.claim_folder(path, marker_name, "This folder holds a ranking job.") catch e {
    if e.reason == :not_empty and folder.exists(marker_name) and has_job(folder) {
      fail damaged(folder, marker_name, "has been changed")
    }

    fail e
  }

  // The claim goes by the path, which may have led to another folder by then.
  if not folder.exists(marker_name) { fail folder.error("", :changed) }
  folder
}

pub fn no_job(name: Str) -> error.Error { error.other("there's no job in {name}") }

// Only one command at a time may change a job. The kernel releases the lock if it's killed.
pub fn lock_job(folder: io.Folder) -> io.Lock {
  folder.lock(0s) catch io.Error { reason: :busy, .. } {
    fail error.other("the job is busy with another command")
  }
}

// A run that was killed may have renamed a section's file without syncing the folder. That step has
// to be durable before another builds on it, or a power cut could keep just the later one. The
// same goes for an import that was killed as it ended.
pub fn prepare_to_resume(folder: io.Folder) {
  sync_and_tidy(folder)
  sync_and_tidy(folder.subfolder(sections_name))
}

// The job is locked, so any file that's unfinished was left by a command that was killed.
fn sync_and_tidy(folder: io.Folder) {
  folder.sync()
  for name in folder.list_names() {
    if file_trees.is_unfinished(name) or name.starts_with(sorter.file_prefix) {
      folder.remove(name, durable: false)
    }
  }
}

// An interrupted import has no graph, and isn't a job. But if a run has left its work in the
// folder, that's a job that has lost its graph.
pub fn has_job(folder: io.Folder) -> Bool {
  if folder.exists(graph_name) { return true }
  folder.exists(marker_name) and (folder.exists(ranking_name) or has_taken_a_step(folder))
}

// An import that's starting over may be removing the sections meanwhile.
fn has_taken_a_step(folder: io.Folder) -> Bool {
  names = folder.list_names(sections_name) catch io.Error { reason: :missing, .. } { return false }
  for section in names.filter_map(name => Size.of(try name.parse_digits(10))) {
    file = folder.open(section_name(section)) catch io.Error { reason: :missing, .. } { continue }
    if blocks.read_index<Summary>(file).step > 0 { return true }
  }

  false
}

pub fn damaged(folder: io.Folder, name: Str, problem: LogLine) -> Damaged {
  Damaged { problem: "{folder.name_of(name)} {problem}" }
}
