// How credit moves from step to step, with none created or lost (rules 1, 2 and 5 in NOTES.md).
import server/scenarios { CommandResult, read_file, run_command, write_file }
import ../credit { DeadEnds }
import ../main { with_tool }
import ./drawn_jobs { Drawn, Job, SeedLines, Small, seeds_from, with_drawn_job }
import ./helpers { ranking_text, refusal }

// Worked by hand: clips 1 and 2 keep 15 and 25, and a remainder of 1 waits at clip 1. Then clips 3
// and 4 absorb 138 and 21, keep 36 and 19, and send 253 to clip 1 and 51 to clip 5.
test "status follows the credit from step to step" with scenarios {
  with_tool(() => {
    expect run_command("init job links --section-size 4 --credit 100 --dead-ends keep")
      == CommandResult {}
    expect run_command("run job --steps 2") == CommandResult {}
    expect run_command("status job").stdout == """
      clips 6
      links 6
      sections 3
      steps 2
      start 600
      kept 95
      waiting 201
      parceled 304
      pending-parcels 2
      delivered-parcels 1

      """

    expect run_command("run job") == CommandResult {}
    expect run_command("status job").stdout.contains("kept 600\nwaiting 0\nparceled 0\n")
  })
}

test "a job that's stopped and resumed agrees with a plain model" (
  drawn: Drawn,
  seed_lines: SeedLines,
  dead_ends: DeadEnds,
  runs: [Small; 3],
) with scenarios {
  job = Job { ..drawn.job(spacing: 1000), seeds: seeds_from(seed_lines, spacing: 1000), dead_ends }
  with_drawn_job(job, () => {
    var model = job.model()
    for steps in runs {
      expect run_command("run job --steps {steps}") == CommandResult {}
      for _ in 0..steps { model.step() }
      expect run_command("status job").stdout.contains(model.balance())
      expect read_file("job/ranking.tsv") == model.ranking()
    }
  })
}

test "the largest clip id, TIMES and starting amount all work" with scenarios {
  most = Int.max_value()
  with_tool(() => {
    // Seven divides the largest Int, so these clips start with exactly that between them.
    input = "{most} 0 {most - 1}\n{most} 1\n0 {most}\n2\n3\n4\n5\n"
    options = "--credit {most / 7} --keep 90 --section-size 2"
    expect run_command("init job - {options}", input: input) == CommandResult {}
    expect run_command("run job") == CommandResult {}
    expect run_command("status job").stdout.contains("start {most}\nkept {most}\n")
  })
}

test "the largest weights and starting amount work together" with scenarios {
  most = Int.max_value()
  with_tool(() => {
    write_file("seeds", "{most} {most - 2}\n0\n5\n")
    options = "--seeds seeds --credit {most / 7} --keep 90 --section-size 2"
    expect run_command("init job - {options}", input: "0 {most}\n1 2\n3 4\n") == CommandResult {}
    expect run_command("run job") == CommandResult {}
    expect run_command("status job").stdout.contains("start {most}\nkept {most}\n")
  })
}

// Clip 7 links to itself, and the link from 0 to 7 is listed twice.
test "a run stops at --until, on a job with a self-link, a repeated link and the largest id"
    with scenarios {
  most = Int.max_value()
  with_tool(() => {
    write_file(
      "links.txt",
      "# watched next\r\n7 7\r\n0 7 2\r\n\r\n{most} 0\r\n0 {most}\r\n0 7\r\n7 3\r\n",
    )
    expect run_command("init job links.txt --credit 100 --keep 50 --section-size 3")
      == CommandResult {}
    expect run_command("run job --until 60") == CommandResult {}
    expect run_command("init job links.txt") == refusal("the folder already has a job")

    expected = ranking_text(step: 4, start: 400, unsettled: 53, [
      "1 7 117 uncertain",
      "2 0 87 uncertain",
      "3 3 85 uncertain",
      "4 {most} 58 -",
    ])
    expect run_command("rank job") == CommandResult { stdout: expected }
    expect run_command("rank job --top 0")
      == CommandResult { stdout: ranking_text(step: 4, start: 400, unsettled: 53, []) }
  })
}
