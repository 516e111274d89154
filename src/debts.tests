fn owing_60_and_30() -> Ledger {
  var ledger = Ledger()
  ledger.incur(Debt { source: :listed(0), minutes: 60, due: 200 })
  ledger.incur(Debt { source: :listed(1), minutes: 30, due: 150 })
  ledger
}

test "two debts need the sum of their minutes" {
  var ledger = owing_60_and_30()
  expect ledger.repay(:listed(0), 0, 89)?.end == 60
  expect ledger.repay(:listed(1), 0, 89) is none
  expect ledger.repay(:listed(1), 0, 90)?.start == 60
  expect ledger.owed.is_empty()
}

test "a debt is repaid once" {
  var ledger = owing_60_and_30()
  expect ledger.repay(:listed(1), 0, 500) is not none
  expect ledger.repay(:listed(1), 0, 500) is none
  expect ledger.owed.map(debt => debt.source) == [:listed(0)]
}

test "debts that are left have to be payable one after another" {
  ledger = owing_60_and_30()
  expect ledger.first_unpayable(110) is none
  expect ledger.first_unpayable(111)?.source == :listed(0)
  expect ledger.first_unpayable(121)?.source == :listed(1)
}
