fn report(part: Int) -> Report<Int, Int> { Report { part, output: Frozen.of([part * 10]) } }

test "output is held until the last part comes, and is released once" {
  var ledger = Ledger<Int, Int>.new(2)
  ledger.record(1, report(2))
  expect ledger.complete() is none
  expect ledger.restorable is none

  ledger.record(0, report(1))
  expect ledger.complete() == [10, 20]
  expect ledger.complete() is none
  expect ledger.restorable == [1, 2] and ledger.last_id == 1
}

test "nothing of an abandoned checkpoint is restored or released" {
  var ledger = Ledger<Int, Int>.new(2)
  for node in 0..2 { ledger.record(node, report(node)) }
  _ = ledger.complete()

  ledger.record(0, report(7))
  ledger.abandon()
  ledger.record(1, report(4))
  expect ledger.complete() is none
  expect ledger.restorable == [0, 1]

  ledger.record(0, report(3))
  expect ledger.complete() == [30, 40]
  expect ledger.last_id == 2
}
