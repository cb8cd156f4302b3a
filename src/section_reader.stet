// Reads the sections' files, all as of one moment.
import io
import ./blocks { Damaged, Place }
import ./graph_file { Plan }
import ./job_folder
import ./ledger { Label, Ledger, Summary }
import ./section { Bundle }

pub type SectionReader { pub readonly folder: read io.Folder, access: Access }

// How a reader gets at a section's file, and why no other command's commit can come in between.
type Access =
  | sole_writer  // It opens the file by name. The job is locked, so all commits are its own run's.
  | held_open(List<io.File>)  // A commit replaces a file, and leaves the open one as it was.
  | blocking_commits(io.Lock)  // It opens the file by name, and the next commit waits for the lock.

// For a run, which has locked the job.
pub fn for_run(folder: io.Folder) -> SectionReader {
  SectionReader { folder, access: :sole_writer }
}

// For a job that may be running. It reads the files as they were between two commits, and holds up
// the run only if there are too many to keep open.
pub fn take_snapshot(folder: io.Folder, plan: Plan) -> SectionReader {
  claim never uses files except [files.read, io.Folder.subfolder, io.Folder.lock]

  lock = folder.subfolder(job_folder.sections_name).lock(shared: true)
  files = open_sections(folder, plan.starts.size) catch io.Error { reason: :too_many, .. } {
    return SectionReader { folder, access: :blocking_commits(lock) }
  }

  SectionReader { folder, access: :held_open(files) }
}

fn open_sections(folder: io.Folder, count: Size) -> List<io.File> {
  // These close at the return, which leaves room for the sort's file and the runtime's own.
  _spare = List.filled_by(8, _ => open_section(folder, 0))
  List.filled_by(count, section => open_section(folder, section))
}

// Reads each section's summary. That's all there is to recovering from a kill.
pub fn SectionReader.read_ledger(self, plan: Plan) -> Ledger {
  claim if succeeds {
    result.start == plan.start and result.summaries.size == plan.starts.size
  }

  claim if succeeds {
    every summary in result.summaries { summary.job_id == plan.job_id }
  }

  var summaries = List<Summary>()
  for section in 0..plan.starts.size {
    summary = @with_file(section, file => blocks.read_index<Summary>(file))
    if summary.job_id != plan.job_id or summary.graph_checksum != plan.graphs[section].checksum {
      fail damaged(@folder, section, "belongs to another section or job")
    }

    summaries.push(summary)
  }

  Ledger.recover(plan.start, summaries) catch flaw { fail Damaged { problem: flaw.message } }
}

pub fn SectionReader.read_scores(self, summary: Summary) -> Bundle {
  claim if succeeds { result.credits.sum() == summary.kept }
  claim if succeeds { was_read(result, summary.section, summary.scores) }

  @read_bundle(summary.section, summary.scores, summary.kept)
}

pub fn SectionReader.read_parcel(self, label: Label) -> Bundle {
  claim if succeeds { result.credits.sum() + label.dealt == label.credit }
  claim if succeeds { was_read(result, label.from, label.place) }

  @read_bundle(label.from, label.place, label.credit - label.dealt)
}

// Whether this is the block at that place in that section's file.
pub spec fn was_read(bundle: Bundle, section: Size, place: Place) -> Bool {
  (any SectionReader.with_file<Bundle>(_, opened) returned _ { opened == section })
    and any blocks.read_block<Bundle>(_, at) returned block { at == place and block == bundle }
}

fn SectionReader.read_bundle(self, section: Size, place: Place, expected: Int) -> Bundle {
  claim if succeeds { result.credits.sum() == expected }

  bundle = @with_file(section, file => blocks.read_block<Bundle>(file, place))
  if bundle.credits.sum(amount => i128(amount)) != expected {
    fail damaged(@folder, section, "doesn't hold the credit that its summary lists")
  }

  bundle
}

fn SectionReader.with_file<T: Owned, E>(self, section: Size, look: fn(io.File) -> T fails E) -> T {
  match @access {
    :held_open(files) => look(files[section])
    :sole_writer | :blocking_commits(_) => look(open_section(@folder, section))
  }
}

fn open_section(folder: io.Folder, section: Size) -> io.File {
  folder.open(job_folder.section_name(section)) catch io.Error { reason: :missing, .. } {
    fail damaged(folder, section, "is missing")
  }
}

fn damaged(folder: io.Folder, section: Size, problem: LogLine) -> Damaged {
  job_folder.damaged(folder, job_folder.section_name(section), problem)
}
