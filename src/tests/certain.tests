// When a line is `certain`, and that no later step overturns it (rule 3 in NOTES.md).
import server/scenarios { CommandResult, read_file, run_command }
import ../credit { DeadEnds, Percent }
import ../main { with_tool }
import ../model { Seed, Watch }
import ./drawn_jobs { Drawn, FewClips, Job, SeedLines, Small, seeds_from, with_drawn_job }
import ./helpers { Ranked, rank_adjusted, ranking_text, rows_of, saved_ranking }
import ./sample_jobs { example_ranking, with_example }

// Clip 1 keeps 50 and passes 50 to clip 2, which keeps its 150. The section of 3 and 4 comes next.
test "an order becomes certain once its gap exceeds the unsettled credit" with scenarios {
  with_tool(() => {
    options = "--section-size 3 --credit 100 --keep 50 --dead-ends keep"
    expect run_command("init job - {options}", input: "1 2\n3\n4\n") == CommandResult {}
    expect run_command("run job --until 200") == CommandResult {}
    expect read_file("job/ranking.tsv") == ranking_text(step: 1, start: 400, unsettled: 200, [
      "1 2 150 uncertain", "2 1 50 uncertain", "3 3 0 uncertain", "4 4 0 -",
    ])

    expect run_command("run job") == CommandResult {}
    lines: [Str] = ["1 2 150 certain", "2 3 100 uncertain", "3 4 100 certain", "4 1 50 -"]
    expect read_file("job/ranking.tsv") == ranking_text(step: 2, start: 400, unsettled: 0, lines)
    for top in 0..=5 {
      expect run_command("rank job --top {top}").stdout
        == ranking_text(step: 2, start: 400, unsettled: 0, lines.first_items(top))
    }
  })
}

// At step 7 the gap of 267 exceeds the unsettled credit, and yet the order ends up reversed.
test "an order isn't certain while a promoted clip could still catch up" with scenarios {
  input = "1 0\n2 370\n3 1000\n"
  with_example(() => {
    expect run_command("run job --steps 7") == CommandResult {}
    expect run_command("rank job --adjust -", input: input)
      == example_ranking(7, 248, ["1 2 5117 uncertain", "2 3 4850 certain", "3 4 150 -"])
    expect run_command("rank job --adjust - --top 1", input: input)
      == example_ranking(7, 248, ["1 2 5117 uncertain"])

    expect run_command("run job") == CommandResult {}
    expect run_command("rank job --adjust -", input: input)
      == example_ranking(17, 0, ["1 3 5400 certain", "2 2 5394 certain", "3 4 150 -"])
  })
}

// Clips 1 and 2 have kept 1000 each, and clip 3 is about to.
test "a first place isn't certain while a promoted clip further down could take it" with scenarios {
  (percent, options, lines) = each<(Int, Str, List<Str>)>(
    (1000, " --top 1", ["1 1 3000 uncertain"]),
    (300, "", ["1 1 3000 uncertain", "2 2 1000 uncertain", "3 3 0 -"]),
    (299, "", ["1 1 3000 certain", "2 2 1000 uncertain", "3 3 0 -"]),
    (0, " --top 1", ["1 1 3000 certain"]),
  )
  with_tool(() => {
    settings = "--credit 1000 --section-size 1 --dead-ends keep"
    expect run_command("init job - {settings}", input: "1\n2\n3\n") == CommandResult {}
    expect run_command("run job --steps 2") == CommandResult {}
    expect rank_adjusted([(1, 300), (3, percent)], options).stdout
      == ranking_text(step: 2, start: 3000, unsettled: 1000, lines)
  })
}

// This doesn't use the model, so it would notice a mistake that the model shares.
test "a job ends with all its credit kept, and no certain order is ever reversed" (
  drawn: Drawn,
  seed_lines: SeedLines,
  dead_ends: DeadEnds,
) with scenarios {
  with_drawn_job(Job { ..drawn.job(), seeds: seeds_from(seed_lines), dead_ends }, () => {
    var earlier = List<List<Ranked>>()
    for _ in 0..5 {
      expect run_command("run job --steps 2") == CommandResult {}
      earlier.push(saved_ranking())
    }

    expect run_command("run job") == CommandResult {}
    final = Map.of(saved_ranking(), row => (row.clip, row.score))
    expect final.values().sum() == drawn.credit * final.size
    for rows in earlier {
      for at, row in rows {
        expect final[row.clip] >= row.score
        if row.label == "certain" {
          expect rows[at + 1..].all(below => final[row.clip] > final[below.clip])
        }
      }
    }
  })
}

// This doesn't use the model. Each of the eight clips has its own percentage.
test "an adjusted ranking has each clip that remains, and no certain order is reversed" (
  drawn: Drawn,
  percents: [Percent; 8],
) with scenarios {
  adjusted_by = List.filled_by(8, clip => (Int(clip), Int(percents[clip])))
  clips = Set.of(drawn.lines.map(line => line.0) + drawn.lines.map(line => line.1)).keys()
  remaining = clips.filter(clip => percents[clip] > 0).map(clip => "{clip}").sorted()
  with_drawn_job(drawn.job(), () => {
    var earlier = List<List<Ranked>>()
    for _ in 0..6 {
      expect run_command("run job --steps 1") == CommandResult {}
      earlier.push(rows_of(rank_adjusted(adjusted_by).stdout))
    }

    expect run_command("run job") == CommandResult {}
    final = Map.of(rows_of(rank_adjusted(adjusted_by).stdout), row => (row.clip, row.score))
    for rows in earlier {
      expect rows.map(row => row.clip).sorted() == remaining
      for at, row in rows {
        if row.label == "certain" {
          expect rows[at + 1..].all(below => final[row.clip] > final[below.clip])
        }
      }
    }
  })
}

// This doesn't use the model. Credit that settles a whole clip's worth at a time makes for the
// largest upsets, so these jobs have few links, and a section for each clip.
test "if line N is certain, no later step changes which clips are the top N" (
  targets: [FewClips?; 4],
  weights: [Small; 4],
  percents: [[Percent; 4]; 4],
) with scenarios {
  own = [0, 1, 2, 3]
  job = Job {
    watches: own.filter_map(clip => Watch { clip, next: try targets[clip], times: 1 }),
    lone_clips: own.filter(clip => targets[clip] is none),
    seeds: own.map(clip => Seed { clip, weight: weights[clip] }),
    keep: 80,
    credit: 1000,
    section_size: 1,
    dead_ends: :keep,
  }

  with_drawn_job(job, () => {
    var promised = List.filled(percents.size, List<Set<Text>>())
    for steps in [1, 1, 1, 1, 1, 1000] {
      expect run_command("run job --steps {steps}") == CommandResult {}
      for which, percent in percents {
        adjusted_by = List.filled_by(4, clip => (Int(clip), Int(percent[clip])))
        rows = rows_of(rank_adjusted(adjusted_by).stdout)
        clips = rows.map(row => row.clip)
        for top in promised[which] { expect Set.of(clips[..top.size]) == top }
        for at, row in rows {
          if row.label == "certain" { promised[which].push(Set.of(clips[..at + 1])) }
        }
      }
    }
  })
}
