// These tests run the real main on a simulated machine.
import server/scenarios {
  CommandResult, main_host, read_file, read_file_bytes, remove_file, run_command, write_file,
}
import ./model { Seed, Watch }
import ./tests/drawn_jobs {
  Digit, Drawn, FewClips, Job, SeedLines, Small, seeds_from, with_drawn_job,
}
import ./tests/helpers {
  Ranked, files_in, rank_adjusted, ranking_text, refusal, rows_of, saved_ranking,
}
import ./tests/sample_jobs { example_ranking, with_example, with_job }

// Clip 5 is only ever linked to, and clip 6 has no links at all.
const links = "# clip next times\n3 1\n1 2 3\n2 3\n1 4\n4 5\n4 1\n6\n"

pub fn with_tool(scene: fn()) {
  scenarios.run(
    main,
    autostart: false,
    files: [
      ("links", links.bytes),
      ("seeds", "1 2\n5\n6 4\n".bytes),
      ("adjust", "1 0\n3 50\n5 250\n".bytes),
    ],
    scene,
  )
}

test "init cuts the graph into sections" with scenarios {
  with_tool(() => {
    expect run_command("init job links --section-size 4") == CommandResult {}
    expect read_file_bytes("job/sections/2") is not none
    expect read_file_bytes("job/sections/3") is none
  })
}

test "init refuses bad input, and can be tried again" with scenarios {
  with_tool(() => {
    expect run_command("init job nothing") == refusal("\"nothing\": no such file or folder")
    expect run_command("init job -", input: "# nothing\n") == refusal("the input has no clips")
    expect run_command("init job -", input: "1 2\n\n1 2 3 4\n")
      == refusal("line 3: expected CLIP, CLIP NEXT or CLIP NEXT TIMES")
    expect run_command("init job -", input: "1 2 9223372036854775807\n1 3\n")
      == refusal("the TIMES of clip 1 add up to more than 9223372036854775807")
    expect run_command("init job links --credit 2000000000000000000 --section-size 1")
      == refusal("the credit adds up to more than 9223372036854775807, so lower --credit")
    expect run_command("init job links {each("--keep 0", "--keep 101", "--credit 0")}").exit_code
      == 2
    expect run_command("init job links --dead-ends drop").exit_code == 2
    expect run_command("init job links") == CommandResult {}
  })
}

test "init overwrites neither a job nor someone's files" with scenarios {
  with_tool(() => {
    expect run_command("init job links") == CommandResult {}
    expect run_command("init job links") == refusal("the folder already has a job")

    write_file("mine/sections/0", "my notes")
    expect run_command("init mine links").exit_code == 1
    expect read_file("mine/sections/0") == "my notes"
  })
}

// Worked by hand: clips 1 and 2 keep 15 and 25, and a remainder of 1 waits at clip 1. Then clips 3
// and 4 absorb 138 and 21, keep 36 and 19, and send 253 to clip 1 and 51 to clip 5.
test "status follows the credit from step to step" with scenarios {
  with_tool(() => {
    expect run_command("init job links --section-size 4 --credit 100 --dead-ends keep")
      == CommandResult {}
    expect run_command("run job --steps 2") == CommandResult {}
    expect run_command("status job").stdout == """
      clips 6
      links 6
      sections 3
      steps 2
      start 600
      kept 95
      waiting 201
      parceled 304
      pending-parcels 2
      delivered-parcels 1

      """

    expect run_command("run job") == CommandResult {}
    expect run_command("status job").stdout.contains("kept 600\nwaiting 0\nparceled 0\n")
  })
}

test "a folder with no job is refused" with scenarios {
  with_tool(() => {
    expect run_command("{each("run", "rank", "status")} job") == refusal("there's no job in job")
  })
}

// Clip 1 keeps 50 and passes 50 to clip 2, which keeps its 150. The section of 3 and 4 comes next.
test "an order becomes certain once its gap exceeds the unsettled credit" with scenarios {
  with_tool(() => {
    options = "--section-size 3 --credit 100 --keep 50 --dead-ends keep"
    expect run_command("init job - {options}", input: "1 2\n3\n4\n") == CommandResult {}
    expect run_command("run job --until 200") == CommandResult {}
    expect read_file("job/ranking.tsv") == ranking_text(step: 1, start: 400, unsettled: 200, [
      "1 2 150 uncertain", "2 1 50 uncertain", "3 3 0 uncertain", "4 4 0 -",
    ])

    expect run_command("run job") == CommandResult {}
    lines: [Str] = ["1 2 150 certain", "2 3 100 uncertain", "3 4 100 certain", "4 1 50 -"]
    expect read_file("job/ranking.tsv") == ranking_text(step: 2, start: 400, unsettled: 0, lines)
    for top in 0..=5 {
      expect run_command("rank job --top {top}").stdout
        == ranking_text(step: 2, start: 400, unsettled: 0, lines.first_items(top))
    }
  })
}

test "a job that's stopped and resumed agrees with a plain model" (
  drawn: Drawn,
  seed_lines: SeedLines,
  dead_ends: DeadEnds,
  runs: [Small; 3],
) with scenarios {
  job = Job { ..drawn.job(spacing: 1000), seeds: seeds_from(seed_lines, spacing: 1000), dead_ends }
  with_drawn_job(job, () => {
    var model = job.model()
    for steps in runs {
      expect run_command("run job --steps {steps}") == CommandResult {}
      for _ in 0..steps { model.step() }
      expect run_command("status job").stdout.contains(model.balance())
      expect read_file("job/ranking.tsv") == model.ranking()
    }
  })
}

test "the largest clip id, TIMES and starting amount all work" with scenarios {
  most = Int.max_value()
  with_tool(() => {
    // Seven divides the largest Int, so these clips start with exactly that between them.
    input = "{most} 0 {most - 1}\n{most} 1\n0 {most}\n2\n3\n4\n5\n"
    options = "--credit {most / 7} --keep 90 --section-size 2"
    expect run_command("init job - {options}", input: input) == CommandResult {}
    expect run_command("run job") == CommandResult {}
    expect run_command("status job").stdout.contains("start {most}\nkept {most}\n")
  })
}

// This doesn't use the model, so it would notice a mistake that the model shares.
test "a job ends with all its credit kept, and no certain order is ever reversed" (
  drawn: Drawn,
  seed_lines: SeedLines,
  dead_ends: DeadEnds,
) with scenarios {
  with_drawn_job(Job { ..drawn.job(), seeds: seeds_from(seed_lines), dead_ends }, () => {
    var earlier = List<List<Ranked>>()
    for _ in 0..5 {
      expect run_command("run job --steps 2") == CommandResult {}
      earlier.push(saved_ranking())
    }

    expect run_command("run job") == CommandResult {}
    final = Map.of(saved_ranking(), row => (row.clip, row.score))
    expect final.values().sum() == drawn.credit * final.size
    for rows in earlier {
      for at, row in rows {
        expect final[row.clip] >= row.score
        if row.label == "certain" {
          expect rows[at + 1..].all(below => final[row.clip] > final[below.clip])
        }
      }
    }
  })
}

test "links after a bare CR aren't silently dropped or misread" with scenarios {
  input = each("# old export\r1 2\r3 4\n5 6\n", "1 2\r3\r")
  with_tool(() => {
    expect run_command("init job -", input: input)
      == refusal("line 1: a line must end with LF or CR LF, and not with CR alone")
  })
}

test "however its lines end, a file is read as written or refused" with scenarios {
  lines = List.filled_by(2, _ => Text(each("# note", "1", "2 3")))
  ending = each("\n", "\r\n", "\r\r\n", "\r")
  with_tool(() => {
    expect run_command("init plain -", input: lines.join("\n") + "\n8 9\n") == CommandResult {}
    imported = run_command("init job -", input: lines.join(ending) + "{ending}\n8 9{ending}")
    if ending == "\r" {
      expect imported.exit_code == 1
    } else {
      expect run_command("status job") == run_command("status plain")
    }
  })
}

// At --keep 100, each clip's score is just what it started with.
test "the starting amount is dealt among all the clips, across sections" with scenarios {
  size = each(1, 3, 100)
  with_tool(() => {
    write_file("pairs", "1 2\n2 1\n3 4\n5 1\n")
    seeds = "# views\r\n3 2\r\n1\r\n\r\n6\r\n5 0\r\n1 3"
    options = "--seeds - --credit 100 --keep 100 --section-size {size}"
    expect run_command("init job pairs {options}", input: seeds) == CommandResult {}
    expect run_command("run job") == CommandResult {}
    expect saved_ranking().map(row => "{row.clip}={row.score}").join(" ")
      == "1=342 3=172 6=86 2=0 4=0 5=0"
  })
}

test "bad seeds are refused, and make no job" with scenarios {
  most = Int.max_value()
  (input, message) = each<(Text, Text)>(
    ("1\n\n# 2\n3 4 5\n", "line 4 of the seeds: expected CLIP or CLIP WEIGHT"),
    ("1 -2\n", "line 1 of the seeds: WEIGHT must be a whole number from 0 to {most}"),
    ("1\r2\n", "line 1 of the seeds: a line must end with LF or CR LF, and not with CR alone"),
    ("1 0\n2 0\n", "the weights of the seeds add up to 0"),
    ("# none\n", "the weights of the seeds add up to 0"),
    ("1 {most}\n2\n", "the weights of the seeds add up to more than {most}"),
  )
  with_tool(() => {
    expect run_command("init job links --seeds -", input: input) == refusal(message)
    expect run_command("status job") == refusal("there's no job in job")
    expect run_command("init job links --seeds -", input: "1 {most}\n2 0\n") == CommandResult {}
  })
}

test "the links and the seeds can't both be standard input" with scenarios {
  with_tool(() => {
    expect run_command("init job - --seeds -", input: "1 2\n").exit_code == 2
    expect read_file("job/scores-job") is none
  })
}

test "seeds alone make a job, and its starting amount has the same limit" with scenarios {
  with_tool(() => {
    write_file("seeds", "4\n7 0\n")
    expect run_command("init job - --seeds seeds --credit {1 << 62}")
      == refusal("the credit adds up to more than 9223372036854775807, so lower --credit")
    expect run_command("init job - --seeds seeds") == CommandResult {}
    expect run_command("status job").stdout.starts_with("clips 2\nlinks 0\n")
  })
}

test "what dead ends hand back is waiting or parceled, and the seeds' file isn't needed"
    with scenarios {
  with_tool(() => {
    write_file("links.txt", "1 2 3\n1 3\n2 1\n3 4\n5 1\n")
    write_file("seeds.txt", "# views\n3 2\n1\n6\n5 0\n1 3\n")
    options = "--seeds seeds.txt --credit 100 --keep 50 --section-size 4"
    expect run_command("init job links.txt {options}") == CommandResult {}
    remove_file("seeds.txt")
    expect run_command("run job --steps 3") == CommandResult {}
    expect run_command("status job").stdout == """
      clips 6
      links 5
      sections 3
      steps 3
      start 600
      kept 494
      waiting 35
      parceled 71
      pending-parcels 3
      delivered-parcels 2

      """

    expect run_command("rank job").stdout == ranking_text(step: 3, start: 600, unsettled: 106, [
      "1 1 204 uncertain", "2 3 111 uncertain", "3 2 76 uncertain", "4 4 56 uncertain",
      "5 6 47 uncertain", "6 5 0 -",
    ])
  })
}

test "by default, dead ends hand credit back to every clip alike" with scenarios {
  with_tool(() => {
    expect run_command("init job - --credit 1000", input: "1 2\n1 3\n2 1\n4 1\n")
      == CommandResult {}
    expect run_command("run job") == CommandResult {}
    expect run_command("rank job").stdout == ranking_text(step: 13, start: 4000, unsettled: 0, [
      "1 1 1555 certain", "2 2 1037 certain", "3 3 1036 certain", "4 4 372 -",
    ])
  })
}

// Worked by hand: the clips start with 100, 10 and 10. Clip 1 hands back 50, as 41, 4 and 5. It
// runs again, and hands back 20, as 16, 2 and 2.
test "a part stays with its section when its sender runs again" with scenarios {
  with_tool(() => {
    write_file("seeds", "1 10\n2\n3\n")
    options = "--seeds seeds --credit 40 --keep 50 --section-size 1"
    expect run_command("init job - {options}") == CommandResult {}
    expect run_command("run job --steps 2") == CommandResult {}
    expect run_command("status job").stdout
      .contains("kept 71\nwaiting 36\nparceled 13\npending-parcels 2\n")
  })
}

// This doesn't use the model either.
test "a clip that no weight reaches scores 0" (
  drawn: Drawn,
  seed_lines: SeedLines,
  source: FewClips,
  dead_ends: DeadEnds,
) with scenarios {
  seeds = seeds_from(seed_lines) + [Seed { clip: source, weight: 1 }]
  var reached = Set.of(seeds.filter(seed => seed.weight > 0).map(seed => seed.clip))
  for _ in drawn.lines {
    for (clip, next, _) in drawn.lines {
      if reached.has(clip) { reached.add(next) }
    }
  }

  with_drawn_job(Job { ..drawn.job(), keep: 50, seeds, dead_ends }, () => {
    expect run_command("run job") == CommandResult {}
    expect saved_ranking().all(row => row.score == 0 or reached.any(clip => "{clip}" == row.clip))
  })
}

test "the largest weights and starting amount work together" with scenarios {
  most = Int.max_value()
  with_tool(() => {
    write_file("seeds", "{most} {most - 2}\n0\n5\n")
    options = "--seeds seeds --credit {most / 7} --keep 90 --section-size 2"
    expect run_command("init job - {options}", input: "0 {most}\n1 2\n3 4\n") == CommandResult {}
    expect run_command("run job") == CommandResult {}
    expect run_command("status job").stdout.contains("start {most}\nkept {most}\n")
  })
}

test "adjustments promote, demote and leave out clips" with scenarios {
  with_example(() => {
    write_file("adjust.txt", "# today\n1 50\n2 0\n4 360\n\n9 200\n2 33\r\n")
    expect run_command("run job --steps 6") == CommandResult {}
    expect run_command("rank job --adjust -", input: "2 0\n")
      == example_ranking(6, 494, ["1 1 1584 certain", "2 3 485 uncertain", "3 4 150 -"])

    expect run_command("run job") == CommandResult {}
    expect run_command("rank job --adjust adjust.txt") == example_ranking(17, 0, [
      "1 1 926 certain", "2 3 540 uncertain", "3 4 540 certain", "4 2 481 -",
    ])
    expect run_command("rank job --top 2 --adjust -", input: "4 1000\n3 0\n2 0\n")
      == example_ranking(17, 0, ["1 1 1852 certain", "2 4 1500 -"])
    expect run_command("rank job --adjust -", input: "1 50\n2 1001\n")
      == refusal("line 2 of the adjustments: PERCENT must be a whole number from 0 to 1000")
    expect run_command("rank job") == example_ranking(17, 0, [
      "1 1 1852 certain", "2 2 1458 certain", "3 3 540 certain", "4 4 150 -",
    ])
  })
}

// At step 7 the gap of 267 exceeds the unsettled credit, and yet the order ends up reversed.
test "an order isn't certain while a promoted clip could still catch up" with scenarios {
  input = "1 0\n2 370\n3 1000\n"
  with_example(() => {
    expect run_command("run job --steps 7") == CommandResult {}
    expect run_command("rank job --adjust -", input: input)
      == example_ranking(7, 248, ["1 2 5117 uncertain", "2 3 4850 certain", "3 4 150 -"])
    expect run_command("rank job --adjust - --top 1", input: input)
      == example_ranking(7, 248, ["1 2 5117 uncertain"])

    expect run_command("run job") == CommandResult {}
    expect run_command("rank job --adjust -", input: input)
      == example_ranking(17, 0, ["1 3 5400 certain", "2 2 5394 certain", "3 4 150 -"])
  })
}

test "a clip that scores 0 is ranked, and the heading is printed with no clips" with scenarios {
  with_example(() => {
    expect run_command("rank job --adjust -", input: "1 0\n2 1\n3 0\n4 0\n")
      == example_ranking(0, 4000, ["1 2 0 -"])
    expect run_command("rank job --adjust -", input: "1 0\n2 0\n3 0\n4 0\n")
      == example_ranking(0, 4000, [])
  })
}

test "bad adjustments are refused, and nothing is printed" with scenarios {
  most = Int.max_value()
  (line, message) = each<(Text, Text)>(
    ("1", "expected CLIP PERCENT"),
    ("1 50 # why", "expected CLIP PERCENT"),
    ("99 +5", "PERCENT must be a whole number from 0 to 1000"),
    ("{most}0 50", "a clip must be a whole number from 0 to {most}"),
    ("1\r50", "a line must end with LF or CR LF, and not with CR alone"),
  )
  with_example(() => {
    expect run_command("rank job --adjust -", input: "# note\n\n{line}\n1 100\n")
      == refusal("line 3 of the adjustments: {message}")
    expect run_command("rank job --adjust nothing")
      == refusal("\"nothing\": no such file or folder")
  })
}

// Each clip scores a seventh of the largest Int.
test "an adjusted score can be the largest Int, and no more" with scenarios {
  most = Int.max_value()
  with_tool(() => {
    expect run_command("init job - --credit {most / 7} --keep 100", input: "1\n2\n")
      == CommandResult {}
    expect run_command("run job") == CommandResult {}
    expect run_command("rank job --adjust -", input: "2 701\n2 700\n").stdout
      .ends_with("\n1\t2\t{most}\tcertain\n2\t1\t{most / 7}\t-\n")
    expect run_command("rank job --adjust -{each("", " --top 0")}", input: "2 701\n")
      == refusal("the adjusted score of clip 2 is more than {most}")
  })
}

// Some of these clips aren't in the job, and some are listed twice.
type AdjustLines = List<(Digit, credit.Percent)> where it.size <= 12

test "an adjusted ranking agrees with a plain model, and changes nothing in the job" (
  drawn: Drawn,
  adjust_lines: AdjustLines,
  top: Digit,
  runs: [Small; 3],
) with scenarios {
  adjusted_by = adjust_lines.map(((clip, percent)) => (Int(clip), Int(percent)))
  with_drawn_job(drawn.job(), () => {
    var model = drawn.job().model()
    for steps in runs {
      expect run_command("run job --steps {steps}") == CommandResult {}
      for _ in 0..steps { model.step() }
      untouched = files_in("job")
      expected = model.ranking(adjusted_by)
      expect rank_adjusted(adjusted_by) == CommandResult { stdout: expected }
      expect rank_adjusted(adjusted_by, " --top {top}").stdout.lines()
        == expected.lines().first_items(4 + top)
      expect rank_adjusted(adjusted_by.map(line => (line.0, 100))).stdout
        == read_file("job/ranking.tsv")
      expect files_in("job") == untouched
    }
  })
}

// This doesn't use the model. Each of the eight clips has its own percentage.
test "an adjusted ranking has each clip that remains, and no certain order is reversed" (
  drawn: Drawn,
  percents: [credit.Percent; 8],
) with scenarios {
  adjusted_by = List.filled_by(8, clip => (Int(clip), Int(percents[clip])))
  clips = Set.of(drawn.lines.map(line => line.0) + drawn.lines.map(line => line.1)).keys()
  remaining = clips.filter(clip => percents[clip] > 0).map(clip => "{clip}").sorted()
  with_drawn_job(drawn.job(), () => {
    var earlier = List<List<Ranked>>()
    for _ in 0..6 {
      expect run_command("run job --steps 1") == CommandResult {}
      earlier.push(rows_of(rank_adjusted(adjusted_by).stdout))
    }

    expect run_command("run job") == CommandResult {}
    final = Map.of(rows_of(rank_adjusted(adjusted_by).stdout), row => (row.clip, row.score))
    for rows in earlier {
      expect rows.map(row => row.clip).sorted() == remaining
      for at, row in rows {
        if row.label == "certain" {
          expect rows[at + 1..].all(below => final[row.clip] > final[below.clip])
        }
      }
    }
  })
}

test "a second file of adjustments or seeds is refused, and doesn't replace the first"
    with scenarios {
  with_example(() => {
    write_file("down.txt", "1 0\n")
    write_file("demote.txt", "2 50\n")
    expect run_command("rank job --adjust down.txt --adjust demote.txt") == given_twice("--adjust")

    write_file("a.txt", "1\n")
    write_file("b.txt", "2\n")
    expect run_command("init other links --seeds a.txt --seeds b.txt") == given_twice("--seeds")
    expect run_command("status other") == refusal("there's no job in other")
  })
}

fn given_twice(option: Str) -> CommandResult { refusal("{option} was given twice (see --help)", 2) }

// The options come from the help, so this covers those that are added later.
test "any option that's given twice is refused, and nothing changes" with scenarios {
  command = each("init other links", "run job", "rank job")
  joint = each(" ", "=")
  with_job(() => {
    write_file("1", "1 50\n")
    untouched = files_in("job")
    listed = run_command("{command} --help").stdout.lines().filter(line => line.starts_with("  --"))
    expect not listed.is_empty()
    for line in listed {
      option = line.trim().cut(' ').0
      value = if option == "--dead-ends" { "keep" } else { "1" }
      expect run_command("{command} {option} {value} {option}{joint}{value}") == given_twice(option)
    }

    expect files_in("job") == untouched and not main_host().run_function(() => io.exists("other"))
  })
}

// Clips 1 and 2 have kept 1000 each, and clip 3 is about to.
test "a first place isn't certain while a promoted clip further down could take it" with scenarios {
  (percent, options, lines) = each<(Int, Str, List<Str>)>(
    (1000, " --top 1", ["1 1 3000 uncertain"]),
    (300, "", ["1 1 3000 uncertain", "2 2 1000 uncertain", "3 3 0 -"]),
    (299, "", ["1 1 3000 certain", "2 2 1000 uncertain", "3 3 0 -"]),
    (0, " --top 1", ["1 1 3000 certain"]),
  )
  with_tool(() => {
    settings = "--credit 1000 --section-size 1 --dead-ends keep"
    expect run_command("init job - {settings}", input: "1\n2\n3\n") == CommandResult {}
    expect run_command("run job --steps 2") == CommandResult {}
    expect rank_adjusted([(1, 300), (3, percent)], options).stdout
      == ranking_text(step: 2, start: 3000, unsettled: 1000, lines)
  })
}

// This doesn't use the model. Credit that settles a whole clip's worth at a time makes for the
// largest upsets, so these jobs have few links, and a section for each clip.
test "if line N is certain, no later step changes which clips are the top N" (
  targets: [FewClips?; 4],
  weights: [Small; 4],
  percents: [[credit.Percent; 4]; 4],
) with scenarios {
  own = [0, 1, 2, 3]
  job = Job {
    watches: own.filter_map(clip => Watch { clip, next: try targets[clip], times: 1 }),
    lone_clips: own.filter(clip => targets[clip] is none),
    seeds: own.map(clip => Seed { clip, weight: weights[clip] }),
    keep: 80,
    credit: 1000,
    section_size: 1,
    dead_ends: :keep,
  }

  with_drawn_job(job, () => {
    var promised = List.filled(percents.size, List<Set<Text>>())
    for steps in [1, 1, 1, 1, 1, 1000] {
      expect run_command("run job --steps {steps}") == CommandResult {}
      for which, percent in percents {
        adjusted_by = List.filled_by(4, clip => (Int(clip), Int(percent[clip])))
        rows = rows_of(rank_adjusted(adjusted_by).stdout)
        clips = rows.map(row => row.clip)
        for top in promised[which] { expect Set.of(clips[..top.size]) == top }
        for at, row in rows {
          if row.label == "certain" { promised[which].push(Set.of(clips[..at + 1])) }
        }
      }
    }
  })
}
