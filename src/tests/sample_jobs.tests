// Helpers for the tests that share a job: the two that `with_tool`'s files make, and README.md's.
import server/scenarios { CommandResult, read_file, run_command }
import ../main { with_tool }
import ../model { Model, Seed, Watch }
import ./helpers { ranking_text }

// Each job has three sections and takes several steps, with parcels going both ways. In the seeded
// one, the dead ends 5 and 6 hand credit back to their own section and to the first. The second
// section weighs nothing.
pub table Setup | options: Str {
  plain         | "--section-size 4 --credit 20 --keep 50 --dead-ends keep"
  seeded        | "--section-size 4 --credit 20 --keep 50 --seeds seeds"
}

pub fn with_job(scene: fn(), setup: Setup = :plain) {
  with_tool(() => {
    expect run_command("init job links {setup.options}") == CommandResult {}
    scene()
  })
}

// The model of that job at each of its steps, from the start to the end.
pub fn history(setup: Setup = :plain) -> List<Model> {
  lines = [(3, 1, 1), (1, 2, 3), (2, 3, 1), (1, 4, 1), (4, 5, 1), (4, 1, 1)]
  watches = lines.map(((clip, next, times)) => Watch { clip, next, times })
  seeds = [(1, 2), (5, 1), (6, 4)].map(((clip, weight)) => Seed { clip, weight })
  var model = match setup {
    :plain => Model(watches, 50, 20, 4, "keep", lone_clips: [6])
    :seeded => Model(watches, 50, 20, 4, "return", seeds: seeds)
  }

  var states: List<Model> = [model]
  while model.unsettled() > 0 {
    model.step()
    states.push(model)
  }

  states
}

// Expects the job to be just as it would be after some whole number of steps, and returns that.
pub fn steps_committed(setup: Setup = :plain) -> Int {
  status = run_command("status job").stdout
  steps = history(setup).find_where(model => status.contains(model.balance()))
  expect steps is not none
  steps else panic("it was just expected")
}

pub fn expect_to_finish(setup: Setup = :plain) {
  expect run_command("run job") == CommandResult {}
  expect read_file("job/ranking.tsv") == history(setup).last()?.ranking()
}

// README.md's first job.
pub fn with_example(scene: fn()) {
  with_tool(() => {
    options = "--credit 1000 --section-size 4"
    expect run_command("init job - {options}", input: "1 2 3\n1 3\n2 1\n3 1\n4 2\n")
      == CommandResult {}
    scene()
  })
}

// What `rank` prints for that job.
pub fn example_ranking(step: Int, unsettled: Int, lines: [Str]) -> CommandResult {
  CommandResult { stdout: ranking_text(step, start: 4000, unsettled, lines) }
}
