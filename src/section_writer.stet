// Writes a section's file. A step is committed by replacing that one file, so a crash can't leave
// half of one.
import io
import ./blocks
import ./job_folder { section_name, sections_name }
import ./ledger { Label, Summary }
import ./section { Bundle, Parcel }

// Returns the contents of a section's file, and the summary that's in them. That's `blank`, which
// says whose file it is and which step wrote it, with these scores and parcels filled in.
pub fn encode_section(blank: Summary, scores: Bundle, parcels: [Parcel]) -> (List<u8>, Summary) {
  claim result.1
    == Summary { ..blank, kept: result.1.kept, scores: result.1.scores, parcels: result.1.parcels }
  claim every count: Size {
    if parcels.all(parcel => parcel.to < count) { result.1.fits(blank.section, count) }
  }

  claim result.1.kept == scores.credits.sum()
  claim result.1.total() == scores.credits.sum() + parcels.sum(parcel => parcel.total())

  // Each parcel's label has its receiver and its credit.
  claim result.1.parcels.size == parcels.size and every i, label in result.1.parcels {
    label.to == parcels[i].to
      and label.credit == parcels[i].total()
      and label.dealt == parcels[i].dealt
  }

  // The contents have the summary, and the scores and each parcel where it says that they are.
  claim blocks.has_index(result.0, result.1) and blocks.has_block(result.0, result.1.scores, scores)
  claim every i, label in result.1.parcels {
    blocks.has_block(result.0, label.place, parcels[i].bundle)
  }

  var writer = blocks.Writer(), labels = List<Label>()
  for done, Parcel { to, bundle, dealt } in parcels {
    invariant labels.size == done and writer.size == writer.output.size
    invariant every i, label in labels {
      blocks.has_block(writer.output, label.place, parcels[i].bundle)
    }

    place = writer.add(bundle)
    labels.push(Label {
      from: blank.section,
      to,
      step: blank.step,
      credit: bundle.credits.sum() + dealt,
      place,
      dealt,
    })
  }

  place = writer.add(scores)
  summary = Summary { ..blank, kept: scores.credits.sum(), scores: place, parcels: labels }
  (writer.finish(summary), summary)
}

// Replaces the file atomically and durably, once no reader is taking a snapshot.
pub fn save_section(folder: io.Folder, section: Size, contents: [u8]) {
  claim never uses files except [io.Folder.subfolder, io.Folder.lock, io.Folder.save]
  claim before io.Folder.save(_, name, saved, _, durable) {
    name == "sections/{section}"
      and saved == contents
      and durable
      and io.Folder.lock(shared: false) returned _
  }

  claim if succeeds { io.Folder.save.calls.size == 1 and io.Folder.save returned _ }

  _lock = folder.subfolder(sections_name).lock()
  folder.save(section_name(section), contents)
}
