import time

// The claims settle each line's first words. These are the counts and the rest.
fn report_of(verdict: Verdict, last: Reading, added: [Name]) -> List<Text> {
  names = List.filled_by(1200, file => concat(["deed {file}"]))
  recorded = Page.new(time.Date { year: 2027, month: 1, day: 7 }, 3, names, List.filled(1200, 0))
  var readings = List.filled(1200, Reading.digest(0))
  readings[5] = :unread(:missing)
  readings[1199] = last
  found = Diagnosis { verdict, suspects: [0, 5, 1199] }
  findings(recorded, found, names, readings, added, Survey.without_ledger(names)).text
    .lines()
    .map(line => copy line)
}

test "a conclusive report has a line for each file, even if a name tries to add one" {
  expect report_of(:conclusive, :digest(0), [concat(["a\nchanged 2 deed 1"])]) == [
    "CHANGED: 3 of 1,200 files, and 1 added",
    "changed 1 deed 0",
    "missing 6 deed 5",
    "changed 1200 deed 1199",
    `added a\x0achanged 2 deed 1`,
  ]
}

test "an unreadable file makes a report inconclusive, and the rest is still told" {
  expect report_of(:conclusive, :unread(:denied), [concat(["a"])]) == [
    "INCONCLUSIVE: 1 of 1,200 files couldn't be read, and may be unchanged",
    "changed 1 deed 0",
    "missing 6 deed 5",
    "unreadable 1200 deed 1199 (access is denied)",
    "added a",
  ]
}

test "a contradictory report calls no file changed" {
  expect report_of(:contradictory, :unread(:denied), [concat(["a"])]) == [
    "INCONCLUSIVE: a group fails with no suspect in it; a changed file may not be listed",
    "suspect 1 deed 0",
    "missing 6 deed 5",
    "unreadable 1200 deed 1199 (access is denied)",
    "added a",
  ]
}
