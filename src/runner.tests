// These forge a section's file with the right checksums, to reach the checks that lie behind those.
import system { FakeDisk }
import ./credit { ClipId }
import ./importer
import ./section { Bundle, Parcel }

with Fs, Disk, FileInfo, FileControl = FakeDisk.new()

// Makes a job whose one section has the clips 1 and 2, with 20 credit between them. Then rewrites
// that section's file, takes a step, and returns the scores.
fn step_from(scores: Bundle, waiting: Bundle, dealt: Credit = 0) -> List<Credit> {
  io.save("links", "1 2\n")
  settings = importer.Settings {
    credit_per_clip: 10,
    keep_percent: 50,
    section_size: 9,
    dead_ends: :keep,
  }

  importer.create_job("job", io.reader("links"), settings)
  folder = job_folder.open_folder("job")
  plan = graph_file.read_plan(folder)
  blank = ledger.Summary.blank(plan.job_id, 0, plan.graphs[0].checksum)
  (contents, _) = encode_section(blank, scores, [Parcel { to: 0, bundle: waiting, dealt }])
  save_section(folder, 0, contents)

  sections = section_reader.for_run(folder)
  var books = sections.read_ledger(plan)
  step(folder, plan, edit books, 0)
  sections.read_scores(books.summaries[0]).credits
}

fn ten_each(clips: [ClipId]) -> Bundle { Bundle { clips, credits: [10, 10] } }

fn no_scores(clips: [ClipId]) -> Bundle { Bundle { clips, credits: List.filled(clips.size, 0) } }

test "a step accepts a file that's rewritten as it was" {
  expect step_from(no_scores([1, 2]), ten_each([1, 2])) succeeds
}

test "a step refuses scores for other clips than its section's" {
  scores = each(no_scores([2, 1]), no_scores([1, 3]), no_scores([1]))
  expect step_from(scores, ten_each([1, 2])) fails Damaged {
    problem: "section 0 has scores for the wrong clips",
  }
}

test "a step refuses a parcel for a clip that its section doesn't know" {
  expect step_from(no_scores([1, 2]), ten_each([1, 3])) fails Damaged {
    problem: "section 0 has a parcel for an unknown clip, 3",
  }
}

// Clip 1 has 4 of its own and is dealt 8, of which it keeps half.
test "a step deals among its clips what was dealt to its section" {
  expect step_from(no_scores([1, 2]), Bundle { clips: [1], credits: [4] }, 16)[0] == 6
}

test "credit can't be dealt among clips that have no weight" {
  var builder = graph.Builder()
  builder.add_clip(1, 0)
  links = builder.finish()
  expect deal_among_clips(links, 0) == Bundle {} and deal_among_clips(links, 1) is none
}
