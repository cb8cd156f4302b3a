// What `init` accepts as links and seeds, and what it refuses.
import server/scenarios { CommandResult, read_file, read_file_bytes, run_command, write_file }
import ../main { with_tool }
import ./helpers { refusal }

test "init cuts the graph into sections" with scenarios {
  with_tool(() => {
    expect run_command("init job links --section-size 4") == CommandResult {}
    expect read_file_bytes("job/sections/2") is not none
    expect read_file_bytes("job/sections/3") is none
  })
}

test "init overwrites neither a job nor someone's files" with scenarios {
  with_tool(() => {
    expect run_command("init job links") == CommandResult {}
    expect run_command("init job links") == refusal("the folder already has a job")

    write_file("mine/sections/0", "my notes")
    expect run_command("init mine links").exit_code == 1
    expect read_file("mine/sections/0") == "my notes"
  })
}

test "init refuses bad input, and can be tried again" with scenarios {
  with_tool(() => {
    expect run_command("init job nothing") == refusal("\"nothing\": no such file or folder")
    expect run_command("init job -", input: "# nothing\n") == refusal("the input has no clips")
    expect run_command("init job -", input: "1 2\n\n1 2 3 4\n")
      == refusal("line 3: expected CLIP, CLIP NEXT or CLIP NEXT TIMES")
    expect run_command("init job -", input: "1 2 9223372036854775807\n1 3\n")
      == refusal("the TIMES of clip 1 add up to more than 9223372036854775807")
    expect run_command("init job links --credit 2000000000000000000 --section-size 1")
      == refusal("the credit adds up to more than 9223372036854775807, so lower --credit")
    expect run_command("init job links {each("--keep 0", "--keep 101", "--credit 0")}").exit_code
      == 2
    expect run_command("init job links --dead-ends drop").exit_code == 2
    expect run_command("init job links") == CommandResult {}
  })
}

test "a refused import leaves no job to run" with scenarios {
  with_tool(() => {
    expect run_command("init job -", input: "1 2\n\n2 1 0\n")
      == refusal("line 3: TIMES must be a whole number from 1 to {Int.max_value()}")
    expect run_command("run job") == refusal("there's no job in job")
  })
}

test "links after a bare CR aren't silently dropped or misread" with scenarios {
  input = each("# old export\r1 2\r3 4\n5 6\n", "1 2\r3\r")
  with_tool(() => {
    expect run_command("init job -", input: input)
      == refusal("line 1: a line must end with LF or CR LF, and not with CR alone")
  })
}

test "however its lines end, a file is read as written or refused" with scenarios {
  lines = List.filled_by(2, _ => Text(each("# note", "1", "2 3")))
  ending = each("\n", "\r\n", "\r\r\n", "\r")
  with_tool(() => {
    expect run_command("init plain -", input: lines.join("\n") + "\n8 9\n") == CommandResult {}
    imported = run_command("init job -", input: lines.join(ending) + "{ending}\n8 9{ending}")
    if ending == "\r" {
      expect imported.exit_code == 1
    } else {
      expect run_command("status job") == run_command("status plain")
    }
  })
}

test "bad seeds are refused, and make no job" with scenarios {
  most = Int.max_value()
  (input, message) = each<(Text, Text)>(
    ("1\n\n# 2\n3 4 5\n", "line 4 of the seeds: expected CLIP or CLIP WEIGHT"),
    ("1 -2\n", "line 1 of the seeds: WEIGHT must be a whole number from 0 to {most}"),
    ("1\r2\n", "line 1 of the seeds: a line must end with LF or CR LF, and not with CR alone"),
    ("1 0\n2 0\n", "the weights of the seeds add up to 0"),
    ("# none\n", "the weights of the seeds add up to 0"),
    ("1 {most}\n2\n", "the weights of the seeds add up to more than {most}"),
  )
  with_tool(() => {
    expect run_command("init job links --seeds -", input: input) == refusal(message)
    expect run_command("status job") == refusal("there's no job in job")
    expect run_command("init job links --seeds -", input: "1 {most}\n2 0\n") == CommandResult {}
  })
}

test "seeds alone make a job, and its starting amount has the same limit" with scenarios {
  with_tool(() => {
    write_file("seeds", "4\n7 0\n")
    expect run_command("init job - --seeds seeds --credit {1 << 62}")
      == refusal("the credit adds up to more than 9223372036854775807, so lower --credit")
    expect run_command("init job - --seeds seeds") == CommandResult {}
    expect run_command("status job").stdout.starts_with("clips 2\nlinks 0\n")
  })
}
