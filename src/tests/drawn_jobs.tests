// Helpers for the tests whose jobs are drawn at random.
import server/scenarios { CommandResult, run_command, write_file }
import ../credit { DeadEnds, KeepPercent }
import ../main { with_tool }
import ../model { Model, Seed, Watch }

// With few clips there are many cycles, self-links, repeated links and ties.
pub type FewClips = Int where 0 <= it <= 7
pub type Small = Int where 1 <= it <= 9
pub type Watches = List<(FewClips, FewClips, Small)> where 1 <= it.size <= 20
pub type SomeCredit = Int where 1 <= it <= 100_000

// Some of these clips aren't in any link.
pub type Digit = Int where 0 <= it <= 9
pub type SeedLines = List<(Digit, Digit)> where it.size <= 8

pub data Drawn { lines: Watches, keep: KeepPercent, credit: SomeCredit, section_size: Small }

// All that `init` is given. With no seeds, it isn't given `--seeds`.
pub data Job {
  watches: List<Watch>,
  keep: Int,
  credit: Int,
  section_size: Int,
  dead_ends: DeadEnds = :return,
  lone_clips: List<Int> = [],
  seeds: List<Seed> = [],
}

// Each clip's id is multiplied by `spacing`.
pub fn Drawn.job(self, spacing: Int = 1) -> Job {
  watches = @lines.map(((clip, next, times)) => {
    Watch { clip: clip * spacing, next: next * spacing, times }
  })

  Job { watches, keep: @keep, credit: @credit, section_size: @section_size }
}

// Gives no seeds if the weights add up to 0, since `init` refuses that.
pub fn seeds_from(lines: SeedLines, spacing: Int = 1) -> List<Seed> {
  if lines.all(line => line.1 == 0) { return [] }
  lines.map(((clip, weight)) => Seed { clip: clip * spacing, weight })
}

pub fn Job.model(self) -> Model {
  Model(@watches, @keep, @credit, @section_size, @dead_ends.name, @lone_clips, @seeds)
}

// Imports the job into job/, and then plays the scene.
pub fn with_drawn_job(job: Job, scene: fn()) {
  lines = job.watches.map(watch => "{watch.clip} {watch.next} {watch.times}")
    + job.lone_clips.map(clip => "{clip}")
  with_tool(() => {
    var options = "--keep {job.keep} --credit {job.credit} --section-size {job.section_size}"
    options.add(" --dead-ends {job.dead_ends.name}")
    if not job.seeds.is_empty() {
      write_file("seeds", job.seeds.map(seed => "{seed.clip} {seed.weight}").join("\n"))
      options.add(" --seeds seeds")
    }

    expect run_command("init job - {options}", input: lines.join("\n")) == CommandResult {}
    scene()
  })
}
