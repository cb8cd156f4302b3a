// The books of a job: where all of its credit is, and which parcels are still pending.
//
// Each section has one file, which a step replaces whole. It has the section's scores, the parcels
// that it sent, and a summary of both. The ledger is nothing but those summaries, so a job that's
// recovered after a kill is in just the state that it would have had in memory.
//
// A step takes in every pending parcel for its section. So the step's number is the receipt: a
// parcel has been delivered if its receiver has had a later step than the one that sent it.
import bytes { Bytes }
import ./blocks { Place }
import ./credit { Credit }

// Describes a parcel that's in the file of section `from`. The credit that's waiting at a section's
// own clips is stored as a parcel from that section to itself. `dealt` is the part of `credit`
// that's for the receiving section as a whole, and the block at `place` has the rest, clip by clip.
pub data Label { from: Size, to: Size, step: Size, credit: Credit, place: Place, dealt: Credit = 0 }

// The index of a section's file. `step` wrote it, or is 0 if the import did. `graph_checksum` ties
// the file to the section's links, and `job_id` to the import that began it, so that another job's
// file isn't taken for it.
//
// `step_sum` adds up every section's step, as of this file's commit. An old copy of any other
// section's file has a lower step, so the newest file gives it away, even if the credit adds up.
pub data Summary is Bytes {
  section: Size,
  graph_checksum: u32,
  step: Size,
  kept: Credit,
  scores: Place,
  parcels: List<Label>,
  job_id: Int? = none,
  step_sum: Int = 0,
}

// The summary of a section's first file, but for its scores and parcels. Encoding fills those in.
pub fn Summary.blank(job_id: Int?, section: Size, graph_checksum: u32) -> Summary {
  nowhere = Place { at: 0, size: 0, checksum: 0 }
  Summary { section, graph_checksum, step: 0, kept: 0, scores: nowhere, parcels: [], job_id }
}

pub spec fn Summary.total(self) -> Int { @kept + @parcels.sum(label => label.credit) }

// `step` is the latest one that was committed.
pub type Ledger {
  pub readonly start: Credit,
  pub readonly step: Size,
  pub readonly summaries: List<Summary>,
}
  claim every section, summary in @summaries {
    summary.fits(section, @summaries.size) and summary.step <= @step
  }
  // No credit is created or lost.
  claim kept_in(@summaries) + pending_in(@summaries) == @start
  claim is_up_to_date(@summaries)

// Whether this can be the summary of the given section, in a job that has `count` of them.
pub fn Summary.fits(self, section: Int, count: Int) -> Bool {
  @section == section
    and @parcels.all(label => label.from == section and label.step == @step and label.to < count)
}

pub fn is_pending(summaries: [Summary], label: Label) -> Bool {
  summaries.get(label.to) is some(receiver) and receiver.step <= label.step
}

pub spec fn steps_in(summaries: [Summary]) -> Int { summaries.sum(summary => summary.step) }

pub spec fn is_up_to_date(summaries: [Summary]) -> Bool {
  every summary in summaries { summary.step_sum <= steps_in(summaries) }
}

pub spec fn kept_in(summaries: [Summary]) -> Int { summaries.sum(summary => summary.kept) }

pub spec fn pending_in(summaries: [Summary]) -> Int {
  summaries.sum(summary => pending_from(summaries, summary))
}

spec fn pending_from(summaries: [Summary], sender: Summary) -> Int {
  sender.parcels.sum(label => if is_pending(summaries, label) { label.credit } else { 0 })
}

// The credit that's waiting for a section, at its clips or in parcels.
pub spec fn waiting_for(summaries: [Summary], section: Int) -> Int {
  summaries.sum(sender => pending_to(summaries, sender.parcels, section))
}

spec fn pending_to(summaries: [Summary], parcels: [Label], section: Int) -> Int {
  parcels.sum(label => {
    if is_pending(summaries, label) and label.to == section { label.credit } else { 0 }
  })
}

pub table Flaw | message: LogLine {
  unbalanced   | "the sections' credit doesn't add up to the starting amount"
  stale        | "a section's file has been replaced by an older one"
}

// Fails unless the summaries are all from one moment, and account for exactly the starting amount.
pub fn Ledger.recover(start: Credit, take summaries: List<Summary>) -> Ledger {
  claim if succeeds { result.start == start and result.summaries == old summaries }
  claim succeeds == is_sound(start, old summaries)

  var found: i128 = 0, step: Size = 0
  for section, summary in summaries {
    if not summary.fits(section, summaries.size) { fail Flaw.unbalanced }
    step = max(step, summary.step)
    found += summary.kept
    for label in summary.parcels {
      if is_pending(summaries, label) { found += label.credit }
    }
  }

  if found != start { fail Flaw.unbalanced }
  step_sum = summaries.sum(summary => i128(summary.step))
  if summaries.any(summary => summary.step_sum > step_sum) { fail Flaw.stale }
  Ledger { start, step, summaries }
}

pub spec fn is_sound(start: Int, summaries: [Summary]) -> Bool {
  kept_in(summaries) + pending_in(summaries) == start
    and is_up_to_date(summaries)
    and every section, summary in summaries { summary.fits(section, summaries.size) }
}

// `saved` is what the disk held after the step on section `newest`. If that file is still there,
// and any of the others has been swapped for an older one, the job is refused.
pub proof fn older_file_is_refused(start: Int, saved: [Summary], found: [Summary], newest: Size) {
  require found.size == saved.size, newest < saved.size
  require saved[newest].step_sum == steps_in(saved), found[newest] == saved[newest]
  require every i in 0..saved.size { found[i].step <= saved[i].step }
  claim if is_sound(start, found) {
    every i in 0..saved.size { found[i].step == saved[i].step }
  }
}

pub fn Ledger.kept(self) -> Credit {
  claim result == kept_in(@summaries)

  @summaries.sum(summary => summary.kept)
}

// All the credit that's waiting or parceled.
pub fn Ledger.unsettled(self) -> Credit {
  claim result == pending_in(@summaries)

  @start - @kept()
}

// Splits the unsettled credit into what's waiting at clips and what's on its way to another
// section.
pub data Tally { waiting: Credit, parceled: Credit, pending_parcels: Size, delivered_parcels: Size }

pub fn Ledger.tally(self) -> Tally {
  claim kept_in(@summaries) + result.waiting + result.parceled == @start

  var tally = Tally { waiting: 0, parceled: 0, pending_parcels: 0, delivered_parcels: 0 }
  for from, sender in @summaries {
    invariant tally.waiting + tally.parceled
      == @summaries[..from].sum(earlier => pending_from(@summaries, earlier))

    for label in sender.parcels {
      if not is_pending(@summaries, label) {
        tally.delivered_parcels += 1
      } else if label.to == label.from {
        tally.waiting += label.credit
      } else {
        tally.parceled += label.credit
        tally.pending_parcels += 1
      }
    }
  }

  tally
}

// No section has more credit waiting for it than this one, and no earlier one has as much.
pub spec fn is_richest(summaries: [Summary], section: Int) -> Bool {
  most = waiting_for(summaries, section)
  (every other in 0..summaries.size { waiting_for(summaries, other) <= most })
    and (every earlier in 0..section { waiting_for(summaries, earlier) < most })
}

pub fn Ledger.richest(self) -> Size {
  require not @summaries.is_empty()
  claim result < @summaries.size and is_richest(@summaries, result)

  // While any credit is unsettled, no step is spent on a section that has none.
  claim if pending_in(@summaries) > 0 { waiting_for(@summaries, result) > 0 }

  var waiting = List<Credit>.filled(@summaries.size, 0)
  for from, sender in @summaries {
    invariant every to in 0..waiting.size {
      waiting[to] == @summaries[..from].sum(earlier => pending_to(@summaries, earlier.parcels, to))
    }

    spec before = waiting
    for index, label in sender.parcels {
      invariant every to in 0..waiting.size {
        waiting[to] == before[to] + pending_to(@summaries, sender.parcels[..index], to)
      }

      if is_pending(@summaries, label) { waiting[label.to] += label.credit }
    }
  }

  proof pending_is_awaited(@summaries)
  waiting.find_max_by(amount => amount) else panic("there's a section")
}

// All pending credit is waiting for some section.
proof fn pending_is_awaited(summaries: [Summary]) {
  claim if every section in 0..summaries.size { waiting_for(summaries, section) <= 0 } {
    pending_in(summaries) == 0
  }

  prove every sender in summaries {
    every label in sender.parcels {
      if is_pending(summaries, label) { label.credit <= waiting_for(summaries, label.to) }
    }
  }
}

// The parcels that a step on this section has to take in. Besides those that are addressed to it,
// they're the ones that it sent and that are still pending, since the step replaces the file that
// holds them. It sends their credit again, along with whatever is new.
pub fn Ledger.intake(self, section: Size) -> List<Label> {
  claim result.sum(label => label.credit) == intake_of(@summaries, section)
  claim every label in result { is_due(@summaries, label, section) }
  claim every sender in @summaries {
    every label in sender.parcels {
      if is_due(@summaries, label, section) { result.has(label) }
    }
  }

  @summaries.flat_map(sender => sender.parcels.filter(label => is_due(@summaries, label, section)))
}

// Adds up what these parcels have for each of the job's sections as a whole.
pub fn dealt_by_section(labels: [Label], count: Size) -> List<Credit> {
  claim result.size == count and result.sum() == labels.sum(label => label.dealt)
  claim every section in 0..count { result[section] == dealt_to(labels, section) }

  var parts = List<Credit>.filled(count, 0)
  for label in labels { parts[label.to] += label.dealt }
  parts
}

pub spec fn dealt_to(labels: [Label], section: Int) -> Int {
  labels.sum(label => if label.to == section { label.dealt } else { 0 })
}

pub fn is_due(summaries: [Summary], label: Label, section: Int) -> Bool {
  is_pending(summaries, label) and (label.to == section or label.from == section)
}

pub spec fn intake_of(summaries: [Summary], section: Int) -> Int {
  summaries.sum(sender => due_from(summaries, sender, section))
}

spec fn due_from(summaries: [Summary], sender: Summary, section: Int) -> Int {
  sender.parcels.sum(label => if is_due(summaries, label, section) { label.credit } else { 0 })
}

// The blank summary of the next step, if that's on this section.
pub fn Ledger.next_blank(self, section: Size) -> Summary {
  previous = @summaries[section]
  step = @step + 1
  step_sum = @summaries.sum(summary => summary.step) - previous.step + step
  Summary { ..Summary.blank(previous.job_id, section, previous.graph_checksum), step, step_sum }
}

// Whether this can be the next step: it gives out exactly the credit that it took in.
pub spec fn Ledger.is_next(self, summary: Summary) -> Bool {
  summary.section < @summaries.size
    and summary.fits(summary.section, @summaries.size)
    and summary.step == @step + 1
    and summary.step_sum == steps_in(@summaries) - @summaries[summary.section].step + summary.step
    and summary.total() == @summaries[summary.section].kept + intake_of(@summaries, summary.section)
}

// Records a step, as replacing the section's file does on the disk.
pub fn Ledger.commit(edit self, take summary: Summary) {
  proved require @is_next(summary)
  spec section = (old summary).section
  claim @summaries == (old @summaries).with_item_at(section, old summary)
  claim @start == old @start and @step == old @step + 1
  claim @summaries[section].step_sum == steps_in(@summaries)

  // Each parcel is absorbed once. Those that the step took in stop being pending, no other does,
  // and one that has been delivered never becomes pending again.
  claim every from, sender in old @summaries {
    from == section or every label in sender.parcels {
      is_pending(@summaries, label)
        == (is_pending(old @summaries, label) and not is_due(old @summaries, label, section))
    }
  }

  claim every label in (old summary).parcels { is_pending(@summaries, label) }

  proof pending_after_step(@summaries, summary)
  @step = summary.step
  @summaries[summary.section] = summary
}

// A step ends the parcels that it took in, and adds those that it sent.
proof fn pending_after_step(before: [Summary], summary: Summary) {
  require summary.section < before.size, summary.fits(summary.section, before.size)
  require every section, other in before {
    other.fits(section, before.size) and other.step < summary.step
  }

  claim pending_in(before.with_item_at(summary.section, summary))
    == pending_in(before)
      - intake_of(before, summary.section)
      + summary.parcels.sum(label => label.credit)

  section = summary.section
  after = before.with_item_at(section, summary)
  prove every from, sender in before {
    if from != section {
      pending_from(after, sender)
        == pending_from(before, sender) - due_from(before, sender, section)
    }
  }

  prove pending_from(before, before[section]) == due_from(before, before[section], section)
  prove pending_from(after, summary) == summary.parcels.sum(label => label.credit)
}
