// Works through a job a step at a time. A step loads one section, and commits it again.
import io
import sockets
import unix
import ./blocks { Damaged }
import ./credit { ClipId, Credit }
import ./flow
import ./graph { Graph }
import ./graph_file { Plan }
import ./job_folder
import ./ledger { Label, Ledger }
import ./ranking
import ./section { Bundle, Section, UnknownClip }
import ./section_reader { SectionReader }
import ./section_writer { encode_section, save_section }

// The run ends once at most `until` is unsettled, or after `steps` steps.
pub data Goal { until: Credit, steps: Size? }

// Ends by saving the ranking. A signal that asks it to stop ends the run early, and is returned.
pub fn run(folder: io.Folder, goal: Goal) -> unix.SignalKind? {
  // No step is taken until the job is locked, and the last run's steps are durable.
  claim before step(_, _, _, _) {
    job_folder.lock_job returned _ and job_folder.prepare_to_resume returned _
  }

  // Besides its steps, a run only locks and tidies the job, and writes the ranking.
  claim never uses files except [
    files.read,
    step,
    job_folder.lock_job,
    job_folder.prepare_to_resume,
    ranking.gather,
    save_ranking,
  ]

  // The saved ranking is never adjusted or cut off.
  claim before ranking.gather(_, _, adjusted_by, top) {
    adjusted_by.percents.is_empty() and top is none
  }

  sockets.receive_signals([:int, :term], signals => {
    plan = graph_file.read_plan(folder)
    _lock = job_folder.lock_job(folder)
    job_folder.prepare_to_resume(folder)

    sections = section_reader.for_run(folder)
    var books = sections.read_ledger(plan), steps = 0, received = signals.next(wait: 0s)
    while received is none and books.unsettled() > goal.until and steps != goal.steps {
      step(folder, plan, edit books, books.richest())
      steps += 1
      received = signals.next(wait: 0s)
    }

    save_ranking(folder, ranking.gather(sections, books))
    received else signals.next(wait: 0s)
  })
}

fn save_ranking(folder: io.Folder, take ranked: ranking.Ranking) {
  folder.save_with(job_folder.ranking_name, add => ranked.write(add))
}

fn step(folder: io.Folder, plan: Plan, edit books: Ledger, index: Size) {
  require books.summaries.size == plan.starts.size, index < plan.starts.size
  proved require ledger.is_richest(books.summaries, index)

  claim books.start == old books.start and books.summaries.size == old books.summaries.size

  // A step changes the disk with one save, and in no other way.
  claim never uses files except [files.read, save_section]
  claim save_section.calls.size <= 1
  claim if succeeds { save_section(section: index) returned _ }

  // What's saved is what was encoded, and that's what the ledger records.
  claim encode_section.calls.size <= 1
  claim before save_section(_, section, contents) {
    section == index and any encode_section returned encoded { contents == encoded.0 }
  }

  claim if succeeds {
    any encode_section returned encoded {
      books.summaries == (old books.summaries).with_item_at(index, encoded.1)
    }
  }

  // No clip's saved score ever falls.
  claim before encode_section(_, scores, _) {
    any SectionReader.read_scores(_, summary) returned saved {
      summary == (old books.summaries)[index] and scores.has_grown_from(saved)
    }
  }

  spec rule = flow.Rule { percent: plan.keep_percent, dead_ends: plan.dead_ends }

  // Each clip's credit is saved just as the rule moved it, and goes to the section that owns it.
  claim before encode_section(_, scores, parcels) {
    any load(_, _, _, section, _, _) returned loaded {
      section == index
        and any Section.pack(spread, _, _) returned _ {
          spread.graph == loaded.graph
            and flow.flows_to(loaded.graph, rule, loaded.holdings(), spread.holdings())
            and scores.credits == spread.kept
            and spread.is_packed_in(parcels, plan.starts)
        }
    }
  }

  // What's handed back is dealt among the sections. A part that's still pending stays with its own.
  claim before encode_section(_, _, parcels) {
    any Section.pack(spread, _, _) returned _ {
      every to in 0..plan.starts.size {
        pending = if to == index { 0 } else { ledger.dealt_to((old books).intake(index), to) }
        section.dealt_in(parcels, to)
          == pending + credit.part_dealt(spread.handed_back, plan.weights, to)
      }
    }
  }

  // The section deals its own part among its clips. The parts that it sent earlier are sent again.
  due = books.intake(index)
  var dealt = ledger.dealt_by_section(due, plan.starts.size)
  var loaded = load(folder, plan, books, index, due, replace(edit dealt[index], 0))
  loaded.spread(plan.keep_percent, plan.dead_ends)
  deal_among_sections(plan, loaded.handed_back, edit dealt)

  parcels = loaded.pack(plan.starts, dealt)
  (contents, summary) = encode_section(books.next_blank(index), loaded.scores(), parcels)
  save_section(folder, index, contents)
  books.commit(summary)
}

// Reads a section, and absorbs its parcels one at a time, since together they may not fit in
// memory. `dealt` is all that they have for the section as a whole.
fn load(
  folder: io.Folder,
  plan: Plan,
  books: Ledger,
  index: Size,
  due: [Label],
  dealt: Credit,
) -> Section {
  require index < books.summaries.size
  proved require due == books.intake(index) and dealt == ledger.dealt_to(due, index)
  claim if succeeds {
    result.kept.sum() == books.summaries[index].kept
      and result.loose.sum() == dealt + due.sum(label => label.credit - label.dealt)
      and result.handed_back == 0
  }

  claim if succeeds {
    any SectionReader.read_scores(_, summary) returned saved {
      summary == books.summaries[index]
        and result.kept == saved.credits
        and result.graph.own_clips() == saved.clips
    }
  }

  claim before graph_file.read_graph(_, from, section) { from == plan and section == index }
  claim if succeeds {
    any graph_file.read_graph returned links { result.graph == links }
  }

  // Each parcel that's due is read once, and each clip gets just what those parcels have for it,
  // and its part of what was dealt to the section.
  claim before SectionReader.read_parcel(_, label) {
    due.get(SectionReader.read_parcel.calls.size) == label
  }

  claim if succeeds { SectionReader.read_parcel.calls.size == due.size }
  claim if succeeds {
    any deal_among_clips(links, amount) returned some(parts) {
      links == result.graph and amount == dealt and has_absorbed_all_read(result, parts)
    }
  }

  sections = section_reader.for_run(folder)
  scores = sections.read_scores(books.summaries[index])
  links = graph_file.read_graph(folder, plan, index)
  if scores.clips != links.own_clips() {
    fail Damaged { problem: "section {index} has scores for the wrong clips" }
  }

  parts = deal_among_clips(links, dealt)
    else fail Damaged { problem: "section {index} has been dealt credit, but has no weight" }
  var loaded = Section(links, scores.credits)
  loaded.absorb(parts) catch UnknownClip(_) { panic("a section knows its own clips") }
  for label in due {
    loaded.absorb(sections.read_parcel(label)) catch UnknownClip(e) {
      fail Damaged { problem: "section {index} has a parcel for an unknown clip, {e.clip}" }
    }
  }

  loaded
}

// Adds each section's part of `amount` to what it has been dealt already.
fn deal_among_sections(plan: Plan, amount: Credit, edit dealt: List<Credit>) {
  require dealt.size == plan.starts.size, amount == 0 or plan.dead_ends == :return
  claim dealt.size == old dealt.size and dealt.sum() == (old dealt).sum() + amount
  claim every to in 0..dealt.size {
    dealt[to] == (old dealt)[to] + credit.part_dealt(amount, plan.weights, to)
  }

  if amount == 0 { return }
  for section, part in credit.deal(amount, plan.weights) { dealt[section] += part }
}

// Returns none if there's credit to deal, and no clip to take it.
fn deal_among_clips(links: Graph, amount: Credit) -> Bundle? {
  claim (result is none) == (amount > 0 and links.clip_weights().sum() == 0)
  claim if result is some(parts) {
    parts.credits.sum() == amount
      and if amount > 0 {
        parts.clips == links.own_clips()
          and credit.is_dealt(amount, links.clip_weights(), parts.credits)
      }
  }

  if amount == 0 { return Bundle {} }
  weights = links.clip_weights()
  if weights.sum() == 0 { return none }
  Bundle { clips: links.own_clips(), credits: credit.deal(amount, weights) }
}

spec fn has_absorbed_all_read(loaded: Section, parts: Bundle) -> Bool {
  every clip: ClipId {
    loaded.loose_for(clip)
      == parts.credit_for(clip)
        + SectionReader.read_parcel.calls.sum(call => call.result?.credit_for(clip) else 0)
  }
}
