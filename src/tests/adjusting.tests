// Promoting, demoting and leaving out clips (rules 11 and 12 in NOTES.md). What that does to
// `certain` is in certain.tests.
import server/scenarios { CommandResult, read_file, run_command, write_file }
import ../credit { Percent }
import ../main { with_tool }
import ./drawn_jobs { Digit, Drawn, Small, with_drawn_job }
import ./helpers { files_in, rank_adjusted, refusal }
import ./sample_jobs { example_ranking, with_example }

// Some of these clips aren't in the job, and some are listed twice.
type AdjustLines = List<(Digit, Percent)> where it.size <= 12

test "adjustments promote, demote and leave out clips" with scenarios {
  with_example(() => {
    write_file("adjust.txt", "# today\n1 50\n2 0\n4 360\n\n9 200\n2 33\r\n")
    expect run_command("run job --steps 6") == CommandResult {}
    expect run_command("rank job --adjust -", input: "2 0\n")
      == example_ranking(6, 494, ["1 1 1584 certain", "2 3 485 uncertain", "3 4 150 -"])

    expect run_command("run job") == CommandResult {}
    expect run_command("rank job --adjust adjust.txt") == example_ranking(17, 0, [
      "1 1 926 certain", "2 3 540 uncertain", "3 4 540 certain", "4 2 481 -",
    ])
    expect run_command("rank job --top 2 --adjust -", input: "4 1000\n3 0\n2 0\n")
      == example_ranking(17, 0, ["1 1 1852 certain", "2 4 1500 -"])
    expect run_command("rank job --adjust -", input: "1 50\n2 1001\n")
      == refusal("line 2 of the adjustments: PERCENT must be a whole number from 0 to 1000")
    expect run_command("rank job") == example_ranking(17, 0, [
      "1 1 1852 certain", "2 2 1458 certain", "3 3 540 certain", "4 4 150 -",
    ])
  })
}

test "a clip that scores 0 is ranked, and the heading is printed with no clips" with scenarios {
  with_example(() => {
    expect run_command("rank job --adjust -", input: "1 0\n2 1\n3 0\n4 0\n")
      == example_ranking(0, 4000, ["1 2 0 -"])
    expect run_command("rank job --adjust -", input: "1 0\n2 0\n3 0\n4 0\n")
      == example_ranking(0, 4000, [])
  })
}

test "bad adjustments are refused, and nothing is printed" with scenarios {
  most = Int.max_value()
  (line, message) = each<(Text, Text)>(
    ("1", "expected CLIP PERCENT"),
    ("1 50 # why", "expected CLIP PERCENT"),
    ("99 +5", "PERCENT must be a whole number from 0 to 1000"),
    ("{most}0 50", "a clip must be a whole number from 0 to {most}"),
    ("1\r50", "a line must end with LF or CR LF, and not with CR alone"),
  )
  with_example(() => {
    expect run_command("rank job --adjust -", input: "# note\n\n{line}\n1 100\n")
      == refusal("line 3 of the adjustments: {message}")
    expect run_command("rank job --adjust nothing")
      == refusal("\"nothing\": no such file or folder")
  })
}

// Each clip scores a seventh of the largest Int.
test "an adjusted score can be the largest Int, and no more" with scenarios {
  most = Int.max_value()
  with_tool(() => {
    expect run_command("init job - --credit {most / 7} --keep 100", input: "1\n2\n")
      == CommandResult {}
    expect run_command("run job") == CommandResult {}
    expect run_command("rank job --adjust -", input: "2 701\n2 700\n").stdout
      .ends_with("\n1\t2\t{most}\tcertain\n2\t1\t{most / 7}\t-\n")
    expect run_command("rank job --adjust -{each("", " --top 0")}", input: "2 701\n")
      == refusal("the adjusted score of clip 2 is more than {most}")
  })
}

test "an adjusted ranking agrees with a plain model, and changes nothing in the job" (
  drawn: Drawn,
  adjust_lines: AdjustLines,
  top: Digit,
  runs: [Small; 3],
) with scenarios {
  adjusted_by = adjust_lines.map(((clip, percent)) => (Int(clip), Int(percent)))
  with_drawn_job(drawn.job(), () => {
    var model = drawn.job().model()
    for steps in runs {
      expect run_command("run job --steps {steps}") == CommandResult {}
      for _ in 0..steps { model.step() }
      untouched = files_in("job")
      expected = model.ranking(adjusted_by)
      expect rank_adjusted(adjusted_by) == CommandResult { stdout: expected }
      expect rank_adjusted(adjusted_by, " --top {top}").stdout.lines()
        == expected.lines().first_items(4 + top)
      expect rank_adjusted(adjusted_by.map(line => (line.0, 100))).stdout
        == read_file("job/ranking.tsv")
      expect files_in("job") == untouched
    }
  })
}
