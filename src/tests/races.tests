// Commands that run at the same time see whole steps, and don't disturb one another.
import io
import tasks
import server/scenarios {
  CommandResult, check_concurrent, main_host, read_file, run_command, set_disk_fault, start_command,
  wait,
}
import ../main { with_tool }
import ./helpers { refusal }
import ./sample_jobs { Setup, expect_to_finish, history, with_job }

// Commands that may run at the same time on a job.
table Concurrent | arguments: Str {
  step           | "run job --steps 1"
  rank           | "rank job"
  status         | "status job"
  adjusted_rank  | "rank job --adjust adjust"
}

test "two commands at once act as if one ran after the other" with scenarios {
  (first, second) = (each(Concurrent.all), each(Concurrent.all))
  with_job(() => check_concurrent(first.arguments, second.arguments, busy: ["the job is busy"]))
}

test "two imports at once make one job" with scenarios {
  with_tool(
    () => check_concurrent(
      "init job links {Setup.plain.options}",
      "init job links",
      reads: ["status job"],
      busy: ["the job is busy"],
    )
  )
}

test "readers see whole steps while two runs race" with scenarios {
  setup = each(Setup.all)
  with_job(setup: setup, () => {
    commands: [Str] = ["run job", "run job", "rank job", "status job"]
    results = simulate(only: [], () => tasks.map(commands, command => run_command(command)))
    busy = refusal("the job is busy with another command")
    expect results[..2].all(result => result == CommandResult {} or result == busy)
    expect history(setup).any(model => results[2].stdout == model.ranking())
    expect history(setup).any(model => results[3].stdout.contains(model.balance()))
    expect read_file("job/ranking.tsv") == history(setup).last()?.ranking()
  })
}

test "an adjusted ranking during a run is of a whole step" with scenarios {
  with_job(() => {
    commands: [Str] = ["run job", "rank job --adjust adjust", "rank job"]
    results = simulate(only: [], () => tasks.map(commands, command => run_command(command)))
    expect history().any(model => results[1].stdout == model.ranking([(1, 0), (3, 50), (5, 250)]))
    expect history().any(model => results[2].stdout == model.ranking())
    expect read_file("job/ranking.tsv") == history().last()?.ranking()
  })
}

// The run syncs twice to resume, and then twice to commit.
test "a reader waits for a commit that's in progress" with scenarios {
  delay = each(250ms, 350ms)
  with_job(() => {
    set_disk_fault(:slow(100ms))
    process = start_command("run job --steps 1")
    wait(delay)
    main_host().run_function(() => {
      expect io.lock("job/sections/", 0s, shared: true) fails io.Error { reason: :busy, .. }
    })

    expect process.wait_for_exit(1m) == 0
  })
}

test "a run goes on while rank waits for its adjustments" with scenarios {
  with_job(() => {
    process = start_command("rank job --adjust -")
    process.type_text("1 0\n")
    wait(1s)
    expect_to_finish()
    process.close_input()
    expect process.wait_for_exit(1m) == 0
    expect process.stdout() == history().last()?.ranking([(1, 0)])
  })
}
