// Damage to a job's files is reported, and never turns into a wrong ranking (rule 6 in NOTES.md).
import server/scenarios { CommandResult, read_file, remove_file, run_command, write_file }
import ../main { with_tool }
import ./helpers { contents_of, files_in, refusal }
import ./sample_jobs { Setup, expect_to_finish, history, steps_committed, with_job }

const misplaced = `the job is damaged: "job/sections/0" belongs to another section or job`

fn each_reader() -> Str { each("run job", "rank job", "status job") }

fn each_file() -> Str {
  each("job/graph", "job/sections/0", "job/sections/1", "job/sections/2")
}

// `choose` is given the file's size, and returns which byte to change.
fn flip_bit(path: Str, choose: fn(Int) -> Int) {
  var contents = contents_of(path)
  at = choose(contents.size)
  contents[at] ^= 1
  write_file(path, contents)
}

// Runs a job of `count` sections to its end. Returns its sections' files at each step.
fn files_at_each_step(count: Size) -> List<List<List<u8>>> {
  var steps = List<List<List<u8>>>()
  loop {
    files = List.filled_by(count, section => contents_of("job/sections/{section}"))
    if steps.last() == files { return steps }
    steps.push(files)
    expect run_command("run job --steps 1") == CommandResult {}
  }
}

fn restore(files: [List<u8>]) {
  for section, contents in files { write_file("job/sections/{section}", contents) }
}

test "a run that meets a changed byte stops, and saves no ranking" with scenarios {
  path = each_file()
  eighth = each(0..8)
  with_job(() => {
    flip_bit(path, size => size * eighth / 8)
    result = run_command("run job")
    expect result.exit_code == 3
    expect result.stderr.starts_with("scores: the job is damaged: \"{path}\" has a wrong")
    expect read_file("job/ranking.tsv") is none
  })
}

// Parcels are in flight and one has been delivered, so some bytes are never read again.
test "a changed byte in a job that's under way never changes its ranking" with scenarios {
  path = each_file()
  position = each(0..16)
  with_job(() => {
    expect run_command("run job --steps 2") == CommandResult {}
    flip_bit(path, size => size * position / 16)

    so_far = run_command("rank job")
    expect so_far == CommandResult { stdout: history()[2].ranking() }
      or (so_far.exit_code == 3 and so_far.stdout == "")
    result = run_command("run job")
    expect result == CommandResult {} or result.exit_code == 3
    last_saved = if result.exit_code == 0 { history().size - 1 } else { 2 }
    expect read_file("job/ranking.tsv") == history()[last_saved].ranking()
  })
}

// Only init reads this file.
test "a changed byte in the job's marker is damage, but someone's own folder isn't" with scenarios {
  with_job(() => {
    flip_bit("job/scores-job", size => each(0, size - 1))
    untouched = files_in("job")
    expect run_command("init job links")
      == refusal("the job is damaged: \"job/scores-job\" has been changed", 3)
    expect files_in("job") == untouched

    write_file("mine/scores-job", "my notes")
    expect run_command("init mine links") == refusal("\"mine\": the folder isn't empty")
  })
}

test "files that have a job's names, and aren't in its format, are damage" with scenarios {
  with_tool(() => {
    write_file("job/graph", "This is not a graph.\n")
    write_file("job/sections/0", "Nor is this a section.\n")
    expect run_command(each_reader())
      == refusal("the job is damaged: \"job/graph\" has a wrong trailer", 3)
  })
}

test "a section's file that's stale, misplaced or missing is refused" with scenarios {
  command = each_reader()
  with_job(() => {
    stale = contents_of("job/sections/0")
    expect run_command("run job --steps 2") == CommandResult {}
    current = contents_of("job/sections/0")
    unbalanced = "the job is damaged: the sections' credit doesn't add up to the starting amount"

    write_file("job/sections/0", stale)
    expect run_command(command) == refusal(unbalanced, 3)
    write_file("job/sections/0", contents_of("job/sections/1"))
    expect run_command(command) == refusal(misplaced, 3)
    remove_file("job/sections/0")
    expect run_command(command) == refusal("the job is damaged: \"job/sections/0\" is missing", 3)

    write_file("job/sections/0", current)
    expect_to_finish()
  })
}

test "another job's section is refused, even if the credit adds up" with scenarios {
  with_job(() => {
    expect run_command("init other - {Setup.plain.options}", input: "8\n9\n") == CommandResult {}
    write_file("job/sections/0", contents_of("other/sections/0"))
    expect run_command(each_reader()) == refusal(misplaced, 3)
  })
}

test "another job's file is refused, even if the jobs have the same links" with scenarios {
  path = each("sections/0", "graph")
  command = each_reader()
  with_tool(() => {
    input = "1 2 3\n1 3\n2 1\n3 1\n4 2\n"
    expect run_command("init job - --credit 1000 --keep 15", input: input) == CommandResult {}
    expect run_command("init other - --credit 1000 --keep 90", input: input) == CommandResult {}
    expect run_command("run other") == CommandResult {}
    write_file("job/{path}", contents_of("other/{path}"))
    expect run_command(command) == refusal(misplaced, 3)
  })
}

// Clip 3's first file has 8 waiting, and after five steps it has kept just 8. Going on from that
// file once ranked clip 2 certainly above clip 3, though the two are alike.
test "an old copy of a section is refused, even if the credit adds up" with scenarios {
  command = each_reader()
  with_tool(() => {
    options = "--credit 8 --keep 50 --section-size 1"
    expect run_command("init job - {options}", input: "3 2\n2 3\n") == CommandResult {}
    steps = files_at_each_step(2)
    restore([steps[5][0], steps[0][1]])
    expect run_command(command)
      == refusal("the job is damaged: a section's file has been replaced by an older one", 3)
  })
}

test "files from different steps are refused, unless the job once had just those" with scenarios {
  with_tool(() => {
    options = "--credit 4 --keep 50 --section-size 1"
    expect run_command("init job - {options}", input: "3 2\n2 3\n2 2\n2 1\n") == CommandResult {}
    steps = files_at_each_step(3)
    for first in steps {
      for second in steps {
        for third in steps {
          files: List<List<u8>> = [first[0], second[1], third[2]]
          restore(files)
          expect run_command("rank job").exit_code == if steps.has(files) { 0 } else { 3 }
        }
      }
    }
  })
}

test "a job that has lost its sections' folder is damaged" with scenarios {
  with_job(() => {
    write_file("bare/graph", contents_of("job/graph"))
    expect run_command("{each("run", "rank", "status")} bare")
      == refusal("the job is damaged: \"bare/sections/\" is missing", 3)
  })
}

test "a job that has lost its graph is damaged, and init doesn't erase it" with scenarios {
  with_job(() => {
    expect run_command("run job --steps 2") == CommandResult {}
    graph = contents_of("job/graph")
    remove_file("job/graph")
    expect run_command(each("init job links", "run job", "rank job", "status job"))
      == refusal("the job is damaged: \"job/graph\" is missing", 3)

    write_file("job/graph", graph)
    expect steps_committed() == 2
  })
}

// After one step, the job's work is in sections/0 and ranking.tsv.
test "whichever files a job loses, that's reported, and init keeps its work" with scenarios {
  names: [Str] = ["graph", "sections/0", "sections/1", "sections/2", "ranking.tsv"]
  lost = names.filter(_ => each(false, true))
  with_job(() => {
    expect run_command("run job --steps 1") == CommandResult {}
    for name in lost { remove_file("job/{name}") }
    left = files_in("job")

    is_whole = lost.all(name => name == "ranking.tsv")
    is_unstarted = lost.has("graph") and lost.has("sections/0") and lost.has("ranking.tsv")
    expect run_command("status job").exit_code
      == if is_whole { 0 } else if is_unstarted { 1 } else { 3 }

    imported = run_command("init job links")
    expect (imported.exit_code == 0) == is_unstarted
    expect is_unstarted or files_in("job") == left
  })
}
