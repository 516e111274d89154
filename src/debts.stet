// The rest that a driver owes, and the minutes that repaid it.
import ./clock { Instant }
import ./rules { Kind, Length }

// Where a rest was taken: an index into the history or the stops.
pub type Occasion = history(Size) | stop(Size)

// Names a debt. A listed one comes from the input's list of debts.
pub type Source = listed(Size) | shortened(Occasion, Kind)

pub data Debt { source: Source, minutes: Length, due: Instant }

// The minutes from `start` up to `end` repaid this debt.
pub data Repayment { debt: Debt, start: Instant, end: Instant }

pub type Ledger { pub readonly owed: List<Debt> = [], pub readonly repaid: List<Repayment> = [] }
  // A debt is repaid in full.
  claim every repayment in @repaid { repayment.end - repayment.start == repayment.debt.minutes }
  // No minute repays two debts.
  claim every later in 0..@repaid.size {
    every earlier in 0..later { @repaid[earlier].end <= @repaid[later].start }
  }

pub fn Ledger.new() -> Ledger { Ledger {} }

// How many times the debt is in the ledger, whether it's owed or repaid.
pub spec fn Ledger.entries(self, debt: Debt) -> Int {
  @owed.count(each => each == debt) + @repaid.count(repayment => repayment.debt == debt)
}

pub fn Ledger.incur(edit self, debt: Debt) {
  claim @owed == old @owed + [debt] and @repaid == old @repaid

  @owed.push(debt)
}

// Repays a debt with the first unused minutes between `from` and `until`. Returns none if it isn't
// owed, or doesn't fit.
pub fn Ledger.repay(edit self, source: Source, from: Instant, until: Instant) -> Repayment? {
  claim if result is none { identical(self, old self) }
  claim if result is some(repayment) {
    from <= repayment.start
      and repayment.end <= until
      and repayment.debt.source == source
      and @repaid == old @repaid + [repayment]
  }

  // A debt that's owed is repaid, if there are enough unused minutes.
  claim if (old @owed).first_where(debt => debt.source == source) is some(debt) {
    is_unused = (old @repaid).all(repayment => repayment.end <= from)
    if is_unused and from + debt.minutes <= until { result is not none }
  }

  // A debt only leaves the list by being repaid.
  claim if result is some(repayment) {
    any at in 0..(old @owed).size {
      (old @owed)[at] == repayment.debt and @owed == (old @owed)[..at] + (old @owed)[at + 1..]
    }
  }

  claim every debt: Debt { @entries(debt) == (old self).entries(debt) }

  index = try @owed.find_where(debt => debt.source == source)
  start = max(from, @repaid.last()?.end else from)
  end = start + @owed[index].minutes
  if end > until { return none }

  repayment = Repayment { debt: @owed.remove(index), start, end }
  @repaid.push(repayment)
  repayment
}

// Repaying in this order meets every deadline, if any order does.
pub fn Ledger.by_deadline(self) -> List<Debt> { @owed.sorted_by(debt => debt.due) }

// Returns a debt that would be late even if the driver did nothing but repay from this instant on.
pub fn Ledger.first_unpayable(self, from: Instant) -> Debt? {
  claim if result is none {
    every debt in @owed { from + debt.minutes <= debt.due }
  }

  var end = from
  for debt in @by_deadline() {
    end += debt.minutes
    if end > debt.due { return debt }
  }

  none
}
