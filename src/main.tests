// Tests of the command line. They run the real main on a simulated machine, and so do those in
// tests/, which has a file for each group of rules.
import server/scenarios { CommandResult, main_host, read_file, run_command, write_file }
import ./tests/helpers { files_in, refusal }
import ./tests/sample_jobs { with_example, with_job }

// Clip 5 is only ever linked to, and clip 6 has no links at all.
const links = "# clip next times\n3 1\n1 2 3\n2 3\n1 4\n4 5\n4 1\n6\n"

pub fn with_tool(scene: fn()) {
  scenarios.run(
    main,
    autostart: false,
    files: [
      ("links", links.bytes),
      ("seeds", "1 2\n5\n6 4\n".bytes),
      ("adjust", "1 0\n3 50\n5 250\n".bytes),
    ],
    scene,
  )
}

fn given_twice(option: Str) -> CommandResult { refusal("{option} was given twice (see --help)", 2) }

test "a folder with no job is refused" with scenarios {
  with_tool(() => {
    expect run_command("{each("run", "rank", "status")} job") == refusal("there's no job in job")
  })
}

test "the links and the seeds can't both be standard input" with scenarios {
  with_tool(() => {
    expect run_command("init job - --seeds -", input: "1 2\n").exit_code == 2
    expect read_file("job/scores-job") is none
  })
}

test "a second file of adjustments or seeds is refused, and doesn't replace the first"
    with scenarios {
  with_example(() => {
    write_file("down.txt", "1 0\n")
    write_file("demote.txt", "2 50\n")
    expect run_command("rank job --adjust down.txt --adjust demote.txt") == given_twice("--adjust")

    write_file("a.txt", "1\n")
    write_file("b.txt", "2\n")
    expect run_command("init other links --seeds a.txt --seeds b.txt") == given_twice("--seeds")
    expect run_command("status other") == refusal("there's no job in other")
  })
}

// The options come from the help, so this covers those that are added later.
test "any option that's given twice is refused, and nothing changes" with scenarios {
  command = each("init other links", "run job", "rank job")
  joint = each(" ", "=")
  with_job(() => {
    write_file("1", "1 50\n")
    untouched = files_in("job")
    listed = run_command("{command} --help").stdout.lines().filter(line => line.starts_with("  --"))
    expect not listed.is_empty()
    for line in listed {
      option = line.trim().cut(' ').0
      value = if option == "--dead-ends" { "keep" } else { "1" }
      expect run_command("{command} {option} {value} {option}{joint}{value}") == given_twice(option)
    }

    expect files_in("job") == untouched and not main_host().run_function(() => io.exists("other"))
  })
}
