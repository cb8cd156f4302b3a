const nowhere = Place { at: 0, size: 0, checksum: 0 }

// `sent` has the receiver and the credit of each parcel.
fn summary(section: Size, step: Size, kept: Credit, sent: [(Size, Credit)]) -> Summary {
  parcels = sent.map(((to, credit)) => Label { from: section, to, step, credit, place: nowhere })
  Summary { section, graph_checksum: 0, step, kept, scores: nowhere, parcels }
}

// Section 0 ran first, and then section 1 absorbed its parcel of 30. Section 2 hasn't run yet.
fn after_two_steps() -> List<Summary> {
  [
    summary(0, 1, 15, [(0, 5), (1, 30), (2, 50)]),
    summary(1, 2, 20, [(0, 70), (2, 40)]),
    summary(2, 0, 0, [(2, 100)]),
  ]
}

fn recovered(summaries: [Summary]) -> Ledger { Ledger.recover(300, copy summaries) }

test "recovery sorts delivered parcels from pending ones" {
  ledger = recovered(after_two_steps())
  expect ledger.step == 2 and ledger.kept() == 35 and ledger.unsettled() == 265
  expect ledger.tally()
    == Tally { waiting: 105, parceled: 160, pending_parcels: 3, delivered_parcels: 1 }
  expect ledger.intake(2).map(label => label.credit) == [50, 40, 100]
}

test "a step takes back its section's pending parcels, and not the delivered one" {
  expect recovered(after_two_steps()).intake(0).map(label => label.credit) == [5, 50, 70]
}

test "a commit delivers what the step took in" {
  var ledger = recovered(after_two_steps())
  ledger.commit(Summary { ..summary(2, 3, 90, [(1, 100)]), step_sum: 1 + 2 + 3 })
  expect ledger.intake(2).map(label => label.from) == [2]
  expect ledger.unsettled() == 175
  expect recovered(ledger.summaries) == ledger
}

test "the richest section counts parcels too, and a tie goes to the first" {
  expect recovered(after_two_steps()).richest() == 2
  expect recovered([summary(0, 0, 0, [(0, 150)]), summary(1, 0, 0, [(1, 150)])]).richest() == 0
}

test "summaries that don't add up, or are out of place, are refused" {
  var summaries = after_two_steps()
  summaries[0] = each(
    summary(0, 0, 0, [(0, 100)]),  // An old copy, which would send its 30 a second time.
    summary(0, 1, 16, [(0, 5), (1, 30), (2, 50)]),
    summary(0, 1, 15, [(0, 5), (3, 30), (2, 50)]),
    summary(1, 1, 15, [(0, 5), (1, 30), (2, 50)]),
    summary(0, 1, Int.max_value(), [(0, Int.max_value())]),
  )
  expect Ledger.recover(300, summaries) fails :unbalanced
}
