// These tests run the real main on a simulated machine.
import server/scenarios {
  CommandResult, main_host, read_file, read_file_bytes, remove_file, run_command, write_file,
}
import ./model { Seed }
import ./tests/drawn_jobs { Drawn, FewClips, Job, SeedLines, Small, seeds_from, with_drawn_job }
import ./tests/helpers { files_in, ranking_text, refusal, saved_ranking }
import ./tests/sample_jobs { with_example, with_job }

// Clip 5 is only ever linked to, and clip 6 has no links at all.
const links = "# clip next times\n3 1\n1 2 3\n2 3\n1 4\n4 5\n4 1\n6\n"

pub fn with_tool(scene: fn()) {
  scenarios.run(
    main,
    autostart: false,
    files: [
      ("links", links.bytes),
      ("seeds", "1 2\n5\n6 4\n".bytes),
      ("adjust", "1 0\n3 50\n5 250\n".bytes),
    ],
    scene,
  )
}

test "init cuts the graph into sections" with scenarios {
  with_tool(() => {
    expect run_command("init job links --section-size 4") == CommandResult {}
    expect read_file_bytes("job/sections/2") is not none
    expect read_file_bytes("job/sections/3") is none
  })
}

test "init refuses bad input, and can be tried again" with scenarios {
  with_tool(() => {
    expect run_command("init job nothing") == refusal("\"nothing\": no such file or folder")
    expect run_command("init job -", input: "# nothing\n") == refusal("the input has no clips")
    expect run_command("init job -", input: "1 2\n\n1 2 3 4\n")
      == refusal("line 3: expected CLIP, CLIP NEXT or CLIP NEXT TIMES")
    expect run_command("init job -", input: "1 2 9223372036854775807\n1 3\n")
      == refusal("the TIMES of clip 1 add up to more than 9223372036854775807")
    expect run_command("init job links --credit 2000000000000000000 --section-size 1")
      == refusal("the credit adds up to more than 9223372036854775807, so lower --credit")
    expect run_command("init job links {each("--keep 0", "--keep 101", "--credit 0")}").exit_code
      == 2
    expect run_command("init job links --dead-ends drop").exit_code == 2
    expect run_command("init job links") == CommandResult {}
  })
}

test "init overwrites neither a job nor someone's files" with scenarios {
  with_tool(() => {
    expect run_command("init job links") == CommandResult {}
    expect run_command("init job links") == refusal("the folder already has a job")

    write_file("mine/sections/0", "my notes")
    expect run_command("init mine links").exit_code == 1
    expect read_file("mine/sections/0") == "my notes"
  })
}

// Worked by hand: clips 1 and 2 keep 15 and 25, and a remainder of 1 waits at clip 1. Then clips 3
// and 4 absorb 138 and 21, keep 36 and 19, and send 253 to clip 1 and 51 to clip 5.
test "status follows the credit from step to step" with scenarios {
  with_tool(() => {
    expect run_command("init job links --section-size 4 --credit 100 --dead-ends keep")
      == CommandResult {}
    expect run_command("run job --steps 2") == CommandResult {}
    expect run_command("status job").stdout == """
      clips 6
      links 6
      sections 3
      steps 2
      start 600
      kept 95
      waiting 201
      parceled 304
      pending-parcels 2
      delivered-parcels 1

      """

    expect run_command("run job") == CommandResult {}
    expect run_command("status job").stdout.contains("kept 600\nwaiting 0\nparceled 0\n")
  })
}

test "a folder with no job is refused" with scenarios {
  with_tool(() => {
    expect run_command("{each("run", "rank", "status")} job") == refusal("there's no job in job")
  })
}

test "a job that's stopped and resumed agrees with a plain model" (
  drawn: Drawn,
  seed_lines: SeedLines,
  dead_ends: DeadEnds,
  runs: [Small; 3],
) with scenarios {
  job = Job { ..drawn.job(spacing: 1000), seeds: seeds_from(seed_lines, spacing: 1000), dead_ends }
  with_drawn_job(job, () => {
    var model = job.model()
    for steps in runs {
      expect run_command("run job --steps {steps}") == CommandResult {}
      for _ in 0..steps { model.step() }
      expect run_command("status job").stdout.contains(model.balance())
      expect read_file("job/ranking.tsv") == model.ranking()
    }
  })
}

test "the largest clip id, TIMES and starting amount all work" with scenarios {
  most = Int.max_value()
  with_tool(() => {
    // Seven divides the largest Int, so these clips start with exactly that between them.
    input = "{most} 0 {most - 1}\n{most} 1\n0 {most}\n2\n3\n4\n5\n"
    options = "--credit {most / 7} --keep 90 --section-size 2"
    expect run_command("init job - {options}", input: input) == CommandResult {}
    expect run_command("run job") == CommandResult {}
    expect run_command("status job").stdout.contains("start {most}\nkept {most}\n")
  })
}

test "links after a bare CR aren't silently dropped or misread" with scenarios {
  input = each("# old export\r1 2\r3 4\n5 6\n", "1 2\r3\r")
  with_tool(() => {
    expect run_command("init job -", input: input)
      == refusal("line 1: a line must end with LF or CR LF, and not with CR alone")
  })
}

test "however its lines end, a file is read as written or refused" with scenarios {
  lines = List.filled_by(2, _ => Text(each("# note", "1", "2 3")))
  ending = each("\n", "\r\n", "\r\r\n", "\r")
  with_tool(() => {
    expect run_command("init plain -", input: lines.join("\n") + "\n8 9\n") == CommandResult {}
    imported = run_command("init job -", input: lines.join(ending) + "{ending}\n8 9{ending}")
    if ending == "\r" {
      expect imported.exit_code == 1
    } else {
      expect run_command("status job") == run_command("status plain")
    }
  })
}

// At --keep 100, each clip's score is just what it started with.
test "the starting amount is dealt among all the clips, across sections" with scenarios {
  size = each(1, 3, 100)
  with_tool(() => {
    write_file("pairs", "1 2\n2 1\n3 4\n5 1\n")
    seeds = "# views\r\n3 2\r\n1\r\n\r\n6\r\n5 0\r\n1 3"
    options = "--seeds - --credit 100 --keep 100 --section-size {size}"
    expect run_command("init job pairs {options}", input: seeds) == CommandResult {}
    expect run_command("run job") == CommandResult {}
    expect saved_ranking().map(row => "{row.clip}={row.score}").join(" ")
      == "1=342 3=172 6=86 2=0 4=0 5=0"
  })
}

test "bad seeds are refused, and make no job" with scenarios {
  most = Int.max_value()
  (input, message) = each<(Text, Text)>(
    ("1\n\n# 2\n3 4 5\n", "line 4 of the seeds: expected CLIP or CLIP WEIGHT"),
    ("1 -2\n", "line 1 of the seeds: WEIGHT must be a whole number from 0 to {most}"),
    ("1\r2\n", "line 1 of the seeds: a line must end with LF or CR LF, and not with CR alone"),
    ("1 0\n2 0\n", "the weights of the seeds add up to 0"),
    ("# none\n", "the weights of the seeds add up to 0"),
    ("1 {most}\n2\n", "the weights of the seeds add up to more than {most}"),
  )
  with_tool(() => {
    expect run_command("init job links --seeds -", input: input) == refusal(message)
    expect run_command("status job") == refusal("there's no job in job")
    expect run_command("init job links --seeds -", input: "1 {most}\n2 0\n") == CommandResult {}
  })
}

test "the links and the seeds can't both be standard input" with scenarios {
  with_tool(() => {
    expect run_command("init job - --seeds -", input: "1 2\n").exit_code == 2
    expect read_file("job/scores-job") is none
  })
}

test "seeds alone make a job, and its starting amount has the same limit" with scenarios {
  with_tool(() => {
    write_file("seeds", "4\n7 0\n")
    expect run_command("init job - --seeds seeds --credit {1 << 62}")
      == refusal("the credit adds up to more than 9223372036854775807, so lower --credit")
    expect run_command("init job - --seeds seeds") == CommandResult {}
    expect run_command("status job").stdout.starts_with("clips 2\nlinks 0\n")
  })
}

test "what dead ends hand back is waiting or parceled, and the seeds' file isn't needed"
    with scenarios {
  with_tool(() => {
    write_file("links.txt", "1 2 3\n1 3\n2 1\n3 4\n5 1\n")
    write_file("seeds.txt", "# views\n3 2\n1\n6\n5 0\n1 3\n")
    options = "--seeds seeds.txt --credit 100 --keep 50 --section-size 4"
    expect run_command("init job links.txt {options}") == CommandResult {}
    remove_file("seeds.txt")
    expect run_command("run job --steps 3") == CommandResult {}
    expect run_command("status job").stdout == """
      clips 6
      links 5
      sections 3
      steps 3
      start 600
      kept 494
      waiting 35
      parceled 71
      pending-parcels 3
      delivered-parcels 2

      """

    expect run_command("rank job").stdout == ranking_text(step: 3, start: 600, unsettled: 106, [
      "1 1 204 uncertain", "2 3 111 uncertain", "3 2 76 uncertain", "4 4 56 uncertain",
      "5 6 47 uncertain", "6 5 0 -",
    ])
  })
}

test "by default, dead ends hand credit back to every clip alike" with scenarios {
  with_tool(() => {
    expect run_command("init job - --credit 1000", input: "1 2\n1 3\n2 1\n4 1\n")
      == CommandResult {}
    expect run_command("run job") == CommandResult {}
    expect run_command("rank job").stdout == ranking_text(step: 13, start: 4000, unsettled: 0, [
      "1 1 1555 certain", "2 2 1037 certain", "3 3 1036 certain", "4 4 372 -",
    ])
  })
}

// Worked by hand: the clips start with 100, 10 and 10. Clip 1 hands back 50, as 41, 4 and 5. It
// runs again, and hands back 20, as 16, 2 and 2.
test "a part stays with its section when its sender runs again" with scenarios {
  with_tool(() => {
    write_file("seeds", "1 10\n2\n3\n")
    options = "--seeds seeds --credit 40 --keep 50 --section-size 1"
    expect run_command("init job - {options}") == CommandResult {}
    expect run_command("run job --steps 2") == CommandResult {}
    expect run_command("status job").stdout
      .contains("kept 71\nwaiting 36\nparceled 13\npending-parcels 2\n")
  })
}

// This doesn't use the model either.
test "a clip that no weight reaches scores 0" (
  drawn: Drawn,
  seed_lines: SeedLines,
  source: FewClips,
  dead_ends: DeadEnds,
) with scenarios {
  seeds = seeds_from(seed_lines) + [Seed { clip: source, weight: 1 }]
  var reached = Set.of(seeds.filter(seed => seed.weight > 0).map(seed => seed.clip))
  for _ in drawn.lines {
    for (clip, next, _) in drawn.lines {
      if reached.has(clip) { reached.add(next) }
    }
  }

  with_drawn_job(Job { ..drawn.job(), keep: 50, seeds, dead_ends }, () => {
    expect run_command("run job") == CommandResult {}
    expect saved_ranking().all(row => row.score == 0 or reached.any(clip => "{clip}" == row.clip))
  })
}

test "the largest weights and starting amount work together" with scenarios {
  most = Int.max_value()
  with_tool(() => {
    write_file("seeds", "{most} {most - 2}\n0\n5\n")
    options = "--seeds seeds --credit {most / 7} --keep 90 --section-size 2"
    expect run_command("init job - {options}", input: "0 {most}\n1 2\n3 4\n") == CommandResult {}
    expect run_command("run job") == CommandResult {}
    expect run_command("status job").stdout.contains("start {most}\nkept {most}\n")
  })
}

test "a second file of adjustments or seeds is refused, and doesn't replace the first"
    with scenarios {
  with_example(() => {
    write_file("down.txt", "1 0\n")
    write_file("demote.txt", "2 50\n")
    expect run_command("rank job --adjust down.txt --adjust demote.txt") == given_twice("--adjust")

    write_file("a.txt", "1\n")
    write_file("b.txt", "2\n")
    expect run_command("init other links --seeds a.txt --seeds b.txt") == given_twice("--seeds")
    expect run_command("status other") == refusal("there's no job in other")
  })
}

fn given_twice(option: Str) -> CommandResult { refusal("{option} was given twice (see --help)", 2) }

// The options come from the help, so this covers those that are added later.
test "any option that's given twice is refused, and nothing changes" with scenarios {
  command = each("init other links", "run job", "rank job")
  joint = each(" ", "=")
  with_job(() => {
    write_file("1", "1 50\n")
    untouched = files_in("job")
    listed = run_command("{command} --help").stdout.lines().filter(line => line.starts_with("  --"))
    expect not listed.is_empty()
    for line in listed {
      option = line.trim().cut(' ').0
      value = if option == "--dead-ends" { "keep" } else { "1" }
      expect run_command("{command} {option} {value} {option}{joint}{value}") == given_twice(option)
    }

    expect files_in("job") == untouched and not main_host().run_function(() => io.exists("other"))
  })
}
