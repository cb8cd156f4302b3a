// A kill, a power cut or a full disk costs at most the step in progress (rule 4 in NOTES.md).
import server/scenarios { CommandResult, check_all_or_nothing, read_file, run_command, write_file }
import ../main { with_tool }
import ./sample_jobs { Setup, expect_to_finish, history, steps_committed, with_job }

test "whatever fails during a run, the job goes on to the same ranking" with scenarios {
  setup = each(Setup.all)
  with_job(setup: setup, () => {
    outcome = simulate(() => run_command("run job"))
    steps = steps_committed(setup)
    if outcome.exit_code == 0 { expect steps == history(setup).size - 1 }
    expect_to_finish(setup)
  })
}

// The seeded job's third step hands credit back.
test "a step is all or nothing, even if its recovery is interrupted too" with scenarios {
  (setup, done) = each((Setup.plain, 1), (Setup.seeded, 2))
  with_job(setup: setup, () => {
    expect run_command("run job --steps {done}") == CommandResult {}
    until = history(setup)[done + 1].unsettled()
    check_all_or_nothing("run job --until {until}", reads: ["status job", "rank job"])
  })
}

test "an import is all or nothing" with scenarios {
  setup = each(Setup.all)
  with_tool(() => check_all_or_nothing("init job links {setup.options}", reads: ["status job"]))
}

test "a run removes what killed commands left, and nothing else" with scenarios {
  with_job(() => {
    left: [Str] = ["job/.sort-1", "job/sections/.0.130e754d2a336f4a.saving~"]
    for path in left { write_file(path, "") }
    write_file("job/.notes", "mine")
    expect_to_finish()
    expect left.all(path => read_file(path) is none) and read_file("job/.notes") == "mine"
  })
}
