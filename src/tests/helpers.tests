// Helpers that spell out what a command should print, and that read what it printed or saved.
import io
import server/scenarios { CommandResult, main_host, read_file, read_file_bytes, run_command }

pub fn refusal(message: Str, exit_code: Int = 1) -> CommandResult {
  CommandResult { exit_code, stderr: "scores: {message}\n" }
}

// The lines are given with spaces for their tabs.
pub fn ranking_text(step: Int, start: Int, unsettled: Int, lines: [Str]) -> Text {
  "# step {step}\n# start {start}\n# unsettled {unsettled}\n# rank\tclip\tscore\tabove-next\n"
    + lines.map(line => line.replace(" ", "\t") + "\n").join("")
}

pub data Ranked { clip: Text, score: Int, label: Text }

pub fn rows_of(text: Str) -> List<Ranked> {
  text.lines()[4..].map(line => {
    [_, clip, score, label] = line.split('\t').list() else panic("a line has four columns")
    Ranked { clip, score: score.to_int() else panic("a score is a number"), label }
  })
}

pub fn saved_ranking() -> List<Ranked> {
  rows_of(read_file("job/ranking.tsv") else panic("a run saves its ranking"))
}

pub fn rank_adjusted(lines: [(Int, Int)], options: Str = "") -> CommandResult {
  input = lines.map(((clip, percent)) => "{clip} {percent}").join("\n")
  run_command("rank job --adjust -{options}", input: input)
}

pub fn contents_of(path: Str) -> List<u8> { read_file_bytes(path) else panic("the file exists") }

// Every file in the folder, by its path there.
pub fn files_in(folder: Str) -> List<(Text, List<u8>)> {
  entries = main_host().run_function(() => io.walk("./{folder}", _ => true))
  entries
    .filter(entry => entry.stat.kind is :file)
    .map(entry => (entry.name, contents_of("{folder}/{entry.name}")))
}
