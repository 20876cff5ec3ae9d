import ./layout { route }

test "the totals take each finished reach once, at its best" {
  var ledger = Ledger()
  for strokes in [9, 6, 7] { ledger.record("Sunbury", u32(strokes)) }
  ledger.record("Penton Hook", 7)
  ledger.record("A reach from another version", 50)
  expect ledger.totals() == Totals { reaches: 2, adults: 3, cygnets: 3, strokes: 13, par: 10 }
}

test "the boats go on upriver, and then back for what they skipped" {
  var ledger = Ledger()
  for i, reach in reaches {
    if i != 2 and i != 7 { ledger.record(reach.name, 20) }
  }

  expect [0, 4, 11].map(i => ledger.next_after(i)) == [2, 7, 2]
  expect not ledger.is_complete()
}

test "an attempt is entered under its own reach, and only once it's finished" {
  var ledger = Ledger()
  var attempt = Attempt(:thames(reaches[1]))
  for stroke in route("1:d4 1:e4 2:f4 2:g4 hold") {
    ledger.enter(attempt)
    expect ledger == Ledger()
    attempt.play(stroke)
  }

  ledger.enter(attempt)
  expect ledger.best.keys() == ["Shepperton"] and ledger.strokes_at("Shepperton") == 5
}

test "at every reach, a saved best is believed from par up, and an unknown reach is kept" {
  reach = reaches[each(0..reaches.size)]
  over = each(-1, 0, 1, 1_000_000)
  best = Map.of_pairs([(reach.name, reach.par() + over), ("Atlantis", 1)])
  ledger = Ledger.from_text(json.fill(`{"best": ?}`, best)) else panic("nothing was read")
  expect ledger.strokes_at(reach.name) == if over < 0 { none } else { u32(reach.par() + over) }
  expect ledger.is_salvaged == (over < 0) and ledger.strokes_at("Atlantis") == 1
}
