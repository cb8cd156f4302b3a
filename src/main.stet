// The command line, and the exit code for each kind of failure.
import cli
import error
import io
import ./adjustments { Adjustments }
import ./blocks { Damaged }
import ./credit { Credit, DeadEnds, KeepPercent }
import ./graph_file
import ./importer
import ./job_folder
import ./ranking
import ./runner
import ./section_reader
import ./section_writer
import ./sorter

// Only the import and a step save a section, so a new command can't get around a step's claims.
claim never uses section_writer.save_section except [importer.create_job, runner.step]

claim never uses files except [
  files.read,
  importer.create_job,
  runner.run,
  job_folder.open_folder,
  section_reader.take_snapshot,
  ranking.gather,
]

// Ranks clips by passing credit along the links between them. The work is kept in the folder JOB,
// and can be killed and resumed at any time.
data Options { command: Command }

type Command =
  | init(job: cli.File, links: cli.FileOrDash, Init)  // make a job from a file of links
  | run(job: cli.File, Run)  // start or resume the job, and save JOB/ranking.tsv
  | rank(job: cli.File, Rank)  // print the ranking so far
  | status(job: cli.File)  // say where the credit is

data Init {
  keep: KeepPercent = 15,              // the part of its credit that a clip keeps
  credit: Positive = 1_000_000_000,    // the starting credit for each clip
  section_size: Positive = 1_000_000,  // the clips and links to load at a time
  seeds: cli.FileOrDash?,              // a file of weights, by which credit is dealt to the clips
  dead_ends: DeadEnds = :return,       // what a clip with no links does with the rest of its credit
}

data Run {
  until: Credit = 0,  // stop when at most this much is unsettled
  steps: Size?,       // stop after this many steps
}

data Rank {
  top: Size?,               // print only this many clips
  adjust: cli.FileOrDash?,  // a file of percentages, to promote, demote or leave out clips
}

type Positive = Int where it >= 1

Options is cli.Cli { command as "COMMAND" }

Init is cli.Cli {
  keep as "--keep PERCENT", seeds as "--seeds FILE", dead_ends as "--dead-ends"
}

Rank is cli.Cli { adjust as "--adjust FILE" }

// The seeds are read first, and would leave nothing of a shared stream for the links. A path is
// none for `-`.
fn refuse_shared_stream(links: Path?, seeds: Path?) {
  is_shared = match (links, seeds) {
    (none, none) => fail cli.invalid("scores", "LINKS and --seeds can't both be standard input")
    (some(named), none) | (none, some(named)) => is_same_pipe(named, "/dev/stdin")
    (some(first), some(second)) => is_same_pipe(first, second)
  }

  if is_shared {
    fail cli.invalid("scores", "LINKS and --seeds can't be the same pipe")
  }
}

fn is_same_pipe(first: Path, second: Path) -> Bool {
  io.stat(first)?.kind == :pipe and io.is_same_file(first, second)
}

fn perform(command: Command) {
  match command {
    :init(job, links, init) => {
      if init.seeds is some(seeds) { refuse_shared_stream(links.path(), seeds.path()) }
      importer.create_job(
        job.path(),
        io.reader_or_stdin(links.path()),
        importer.Settings {
          credit_per_clip: init.credit,
          keep_percent: init.keep,
          section_size: init.section_size,
          dead_ends: init.dead_ends,
        },
        if init.seeds is some(seeds) { io.reader_or_stdin(seeds.path()) } else { none },
      )
    }
    :run(job, run) => {
      folder = job_folder.open_folder(job.path())
      received = runner.run(folder, runner.Goal { until: run.until, steps: run.steps })
      if received is some(signal) { Signals.exit_with_signal(signal) }
    }
    :rank(job, rank) => print_ranking(job_folder.open_folder(job.path()), rank)
    :status(job) => io.write_stdout(status_text(job_folder.open_folder(job.path())))
  }
}

fn print_ranking(folder: io.Folder, rank: Rank) {
  // Besides reading and locking the job, this only uses the sort's unnamed file.
  claim never uses files except [files.read, section_reader.take_snapshot, ranking.gather]

  // The top of a ranking doesn't need that file, however large the job.
  claim if rank.top is some(top) and top <= 100_000 { sorter.Sorter.spill never called }

  // It ranks by the adjustments that it read, and by none without the option.
  claim before ranking.gather(_, _, given, _) {
    if rank.adjust is none {
      given.percents.is_empty()
    } else {
      last adjustments.read_all returned listed and identical(given, listed)
    }
  }

  // Nothing is printed until every adjusted score is known to fit.
  claim before io.with_stdout(_) { ranking.gather returned _ }

  // These are read first, so that a slow pipe can't keep the snapshot.
  adjusted_by = match rank.adjust {
    some(file) => adjustments.read_all(io.reader_or_stdin(file.path()))
    none => Adjustments {}
  }

  var ranked = gather_ranking(folder, take adjusted_by, rank.top) catch ranking.SortFailed(e) {
    advice: LogLine = "--top {ranking.max_top_in_memory} or less would work"
    fail error.other("{e.cause}. A ranking this long has to write there, but {advice}")
  }

  io.with_stdout(add => ranked.write(add))
}

// The snapshot ends with this call, so a slow pipe for the output can't keep it. The adjustments
// may be large, so they're handed over for `gather` to free.
fn gather_ranking(folder: io.Folder, take adjusted_by: Adjustments, top: Size?) -> ranking.Ranking {
  plan = graph_file.read_plan(folder)
  snapshot = section_reader.take_snapshot(folder, plan)
  ranking.gather(snapshot, snapshot.read_ledger(plan), adjusted_by, top)
}

fn status_text(folder: io.Folder) -> Text {
  plan = graph_file.read_plan(folder)
  books = section_reader.take_snapshot(folder, plan).read_ledger(plan)
  tally = books.tally()
  """
    clips {plan.clip_count}
    links {plan.link_count}
    sections {plan.starts.size}
    steps {books.step}
    start {books.start}
    kept {books.kept()}
    waiting {tally.waiting}
    parceled {tally.parceled}
    pending-parcels {tally.pending_parcels}
    delivered-parcels {tally.delivered_parcels}

    """
}

fn main() -> u8 {
  options = cli.read<Options>("scores", reject_repeats: true) catch e { return cli.report(e) }
  perform(options.command) catch failure {
    return match failure {
      cli.Error(e) => cli.report(e)
      io.Error(e) => io.report(1, "scores: {e}")
      error.Error(e) => io.report(1, "scores: {e}")
      ranking.SortFailed(e) => io.report(1, "scores: {e.cause}")
      Damaged(e) => io.report(3, "scores: the job is damaged: {e.problem}")
    }
  }

  0
}
