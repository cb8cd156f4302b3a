// The command line, and the exit code for each kind of failure.
import cli
import error
import io
import ./blocks { Damaged }
import ./credit { Credit, KeepPercent }
import ./importer

// Ranks clips by passing credit along the links between them. The work is kept in the folder JOB,
// and can be killed and resumed at any time.
data Options { command: Command }

type Command =
  | init(job: cli.File, links: cli.FileOrDash, Init)  // make a job from a file of links

data Init {
  keep: KeepPercent = 15,              // the part of its credit that a clip keeps
  credit: Positive = 1_000_000_000,    // the credit that each clip starts with
  section_size: Positive = 1_000_000,  // the clips and links to load at a time
}

type Positive = Int where it >= 1

Options is cli.Cli { command as "COMMAND" }
Init is cli.Cli { keep as "--keep PERCENT" }

fn perform(command: Command) {
  match command {
    :init(job, links, init) => importer.create_job(
      job.path(),
      io.reader_or_stdin(links.path()),
      importer.Settings {
        credit_per_clip: init.credit,
        keep_percent: init.keep,
        section_size: init.section_size,
      },
    )
  }
}

fn main() -> u8 {
  options = cli.read<Options>("scores") catch e { return cli.report(e) }
  perform(options.command) catch failure {
    return match failure {
      io.Error(e) => io.report(1, "scores: {e}")
      error.Error(e) => io.report(1, "scores: {e}")
      Damaged(e) => io.report(3, "scores: the job is damaged: {e.problem}")
    }
  }

  0
}
