// How the starting amount, and what dead ends hand back, is dealt by weight (rule 9 in NOTES.md).
import server/scenarios { CommandResult, remove_file, run_command, write_file }
import ../credit { DeadEnds }
import ../main { with_tool }
import ../model { Seed }
import ./drawn_jobs { Drawn, FewClips, Job, SeedLines, seeds_from, with_drawn_job }
import ./helpers { ranking_text, saved_ranking }

// At --keep 100, each clip's score is just what it started with.
test "the starting amount is dealt among all the clips, across sections" with scenarios {
  size = each(1, 3, 100)
  with_tool(() => {
    write_file("pairs", "1 2\n2 1\n3 4\n5 1\n")
    seeds = "# views\r\n3 2\r\n1\r\n\r\n6\r\n5 0\r\n1 3"
    options = "--seeds - --credit 100 --keep 100 --section-size {size}"
    expect run_command("init job pairs {options}", input: seeds) == CommandResult {}
    expect run_command("run job") == CommandResult {}
    expect saved_ranking().map(row => "{row.clip}={row.score}").join(" ")
      == "1=342 3=172 6=86 2=0 4=0 5=0"
  })
}

test "by default, dead ends hand credit back to every clip alike" with scenarios {
  with_tool(() => {
    expect run_command("init job - --credit 1000", input: "1 2\n1 3\n2 1\n4 1\n")
      == CommandResult {}
    expect run_command("run job") == CommandResult {}
    expect run_command("rank job").stdout == ranking_text(step: 13, start: 4000, unsettled: 0, [
      "1 1 1555 certain", "2 2 1037 certain", "3 3 1036 certain", "4 4 372 -",
    ])
  })
}

test "what dead ends hand back is waiting or parceled, and the seeds' file isn't needed"
    with scenarios {
  with_tool(() => {
    write_file("links.txt", "1 2 3\n1 3\n2 1\n3 4\n5 1\n")
    write_file("seeds.txt", "# views\n3 2\n1\n6\n5 0\n1 3\n")
    options = "--seeds seeds.txt --credit 100 --keep 50 --section-size 4"
    expect run_command("init job links.txt {options}") == CommandResult {}
    remove_file("seeds.txt")
    expect run_command("run job --steps 3") == CommandResult {}
    expect run_command("status job").stdout == """
      clips 6
      links 5
      sections 3
      steps 3
      start 600
      kept 494
      waiting 35
      parceled 71
      pending-parcels 3
      delivered-parcels 2

      """

    expect run_command("rank job").stdout == ranking_text(step: 3, start: 600, unsettled: 106, [
      "1 1 204 uncertain", "2 3 111 uncertain", "3 2 76 uncertain", "4 4 56 uncertain",
      "5 6 47 uncertain", "6 5 0 -",
    ])
  })
}

// Worked by hand: the clips start with 100, 10 and 10. Clip 1 hands back 50, as 41, 4 and 5. It
// runs again, and hands back 20, as 16, 2 and 2.
test "a part stays with its section when its sender runs again" with scenarios {
  with_tool(() => {
    write_file("seeds", "1 10\n2\n3\n")
    options = "--seeds seeds --credit 40 --keep 50 --section-size 1"
    expect run_command("init job - {options}") == CommandResult {}
    expect run_command("run job --steps 2") == CommandResult {}
    expect run_command("status job").stdout
      .contains("kept 71\nwaiting 36\nparceled 13\npending-parcels 2\n")
  })
}

// This doesn't use the model either.
test "a clip that no weight reaches scores 0" (
  drawn: Drawn,
  seed_lines: SeedLines,
  source: FewClips,
  dead_ends: DeadEnds,
) with scenarios {
  seeds = seeds_from(seed_lines) + [Seed { clip: source, weight: 1 }]
  var reached = Set.of(seeds.filter(seed => seed.weight > 0).map(seed => seed.clip))
  for _ in drawn.lines {
    for (clip, next, _) in drawn.lines {
      if reached.has(clip) { reached.add(next) }
    }
  }

  with_drawn_job(Job { ..drawn.job(), keep: 50, seeds, dead_ends }, () => {
    expect run_command("run job") == CommandResult {}
    expect saved_ranking().all(row => row.score == 0 or reached.any(clip => "{clip}" == row.clip))
  })
}
