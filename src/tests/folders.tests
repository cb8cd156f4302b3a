// A command stays with the folder that it opened, however that's named, moved or protected.
import file_details
import io
import server/scenarios {
  CommandResult, main_host, read_file, run_command, set_disk_fault, start_command, wait,
}
import ../main { with_tool }
import ./helpers { files_in, refusal }
import ./sample_jobs { Setup, history, steps_committed, with_job }

// The folders job/ and other/ trade names.
fn swap_jobs() {
  expect main_host().run_function(() => io.swap("job", "other", durable: false))
}

// Until the result is dropped, a run waits between loading a section and saving it.
fn hold_up_commits() -> io.Lock {
  main_host().run_function(() => io.lock("job/sections/", shared: true))
}

test "a run leaves alone a job that's moved to its path" with scenarios {
  with_job(() => {
    expect run_command("init other -", input: "8 9\n") == CommandResult {}
    untouched = run_command("status other")
    reader = hold_up_commits()
    process = start_command("run job")
    wait(1s)
    swap_jobs()
    _ = take reader
    exit_code = process.wait_for_exit(1m)
    expect run_command("status job") == untouched
    expect exit_code == 0 and read_file("other/ranking.tsv") == history().last()?.ranking()
  })
}

// Each sync takes 100 ms, so the swaps fall in every part of a command's work.
test "a command that writes stays with its job, whenever another takes its place" with scenarios {
  is_import = each(true, false)
  delay = 50ms + 100ms * each(0..20)
  with_tool(() => {
    import_command = "init job links {Setup.plain.options}"
    if is_import {
      expect run_command("init job -") == refusal("the input has no clips")
    } else {
      expect run_command(import_command) == CommandResult {}
    }

    expect run_command("init other -", input: "8 9\n") == CommandResult {}
    untouched = files_in("other")
    set_disk_fault(:slow(100ms))
    process = start_command(if is_import { import_command } else { "run job" })
    wait(delay)
    swap_jobs()
    exit_code = process.wait_for_exit(1m)
    expect files_in("job") == untouched

    // An import syncs its folder's name before opening it, so here it begins on the other job.
    if is_import and delay < 100ms {
      expect exit_code == 1 and process.stderr() == refusal("the folder already has a job").stderr
      return
    }

    expect exit_code == 0
    expect run_command("rank other").stdout
      == history()[if is_import { 0 } else { history().size - 1 }].ranking()
  })
}

test "a command that reads stays with its job, if another takes its place" with scenarios {
  command = each("rank job", "status job")
  with_job(() => {
    expect run_command("init other -", input: "8 9\n") == CommandResult {}
    expected = run_command(command).stdout
    commit = main_host().run_function(() => io.lock("job/sections/"))
    process = start_command(command)
    wait(1s)
    swap_jobs()
    _ = take commit
    expect process.wait_for_exit(1m) == 0 and process.stdout() == expected
  })
}

test "a job's folder can be named with a dot at its end" with scenarios {
  with_job(() => {
    expect run_command("run job/.") == CommandResult {}
    expect read_file("job/ranking.tsv") == history().last()?.ranking()
  })
}

test "a job that can only be read still has a status and a ranking" with scenarios {
  with_job(() => {
    main_host().run_function(() => {
      file_details.chmod("job/sections", 0o555)
      file_details.chmod("job", 0o555)
    })

    expect steps_committed() == 0
    expect run_command("rank job") == CommandResult { stdout: history()[0].ranking() }
  })
}
