// After SIGINT or SIGTERM, a run finishes its step, saves the ranking, and ends by that signal.
import unix
import server/scenarios { read_file, set_disk_fault, start_command, wait }
import ./sample_jobs { expect_to_finish, history, steps_committed, with_job }

// Each comes with the exit code that it gives.
fn each_signal() -> (unix.SignalKind, Int) {
  each((unix.SignalKind.int, 130), (unix.SignalKind.term, 143))
}

test "a signal ends the run after its step, with a ranking" with scenarios {
  (signal, exit_code) = each_signal()
  with_job(() => {
    set_disk_fault(:slow(100ms))
    process = start_command("run job")
    wait(500ms)
    process.signal(signal)
    expect process.wait_for_exit(1m) == exit_code

    steps = steps_committed()
    expect 0 < steps < history().size - 1
    expect read_file("job/ranking.tsv") == history()[steps].ranking()
    expect_to_finish()
  })
}

test "a signal that comes as the ranking is being saved doesn't lose it" with scenarios {
  with_job(() => {
    set_disk_fault(:slow(100ms))
    process = start_command("run job --steps 1")
    wait(450ms)  // That's two syncs to resume, two for the step, and half of the ranking's first.
    process.signal(:term)
    expect process.wait_for_exit(1m) == 143
    expect read_file("job/ranking.tsv") == history()[1].ranking()
  })
}

// The run makes eight syncs, of 100 ms each. timeout(1) is one program that signals twice.
test "whenever signals come, and however many, the ranking is of the last step" with scenarios {
  (signal, exit_code) = each_signal()
  first = 50ms + 100ms * each(0..8)
  repeats = each(0, 4)
  with_job(() => {
    set_disk_fault(:slow(100ms))
    process = start_command("run job --steps 2")
    wait(first)
    process.signal(signal)
    for _ in 0..repeats {
      wait(100ms)
      if process.exit_code() is none { process.signal(signal) }
    }

    expect process.wait_for_exit(1m) == exit_code
    expect read_file("job/ranking.tsv") == history()[steps_committed()].ranking()
  })
}
