// Savings can go round in a circle. With one core spare, a subsidiary gives back one of a loan,
// which lets its lender give back one of another, and so on for as many rounds as there are cores.
// So once some rounds have brought the ledger back to where they could be made again, they're
// repeated all at once.

part of savings

// The ledger's numbers some rounds ago. It looks back over twice as many rounds each time, so that
// it finds a circle of any length.
type Watch {
  licenses: List<Int>,
  spare: Map<Size, Int>,
  missing: Map<Size, Int>,
  rounds: Int = 0,
  span: Int,
}

fn Watch.new(ledger: Ledger, span: Int = 1) -> Watch {
  licenses = ledger.grants.map(grant => grant.licenses)
  Watch { licenses, spare: ledger.spare, missing: ledger.missing, span }
}

// Is called after each round. Makes the watched rounds' change again as often as it can be made
// with no number going below zero.
fn Watch.skip_ahead(edit self, edit ledger: Ledger) {
  @licenses.grow_to(ledger.grants.size, 0)
  var times = Int.max_value()
  for at, grant in ledger.grants { times = min(times, repeats(@licenses[at], grant.licenses)) }
  for at, spare in ledger.spare { times = min(times, repeats(@spare[at], spare)) }
  for at, missing in ledger.missing { times = min(times, repeats(@missing[at], missing)) }

  @rounds += 1
  if times > @rounds {
    for at, edit grant in ledger.grants {
      grant.licenses += times * (grant.licenses - @licenses[at])
    }

    for at, edit spare in ledger.spare { spare += times * (spare - @spare[at]) }
    for at, edit missing in ledger.missing { missing += times * (missing - @missing[at]) }
    self = Watch.new(ledger)
  } else if @rounds == @span {
    self = Watch.new(ledger, @span * 2)
  }
}

// How many more times a number can change as it has.
fn repeats(before: Int, now: Int) -> Int {
  if now < before { now / (before - now) } else { Int.max_value() }
}
