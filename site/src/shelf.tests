import ./helpers { backwater, eel_pie, shelf_of, the_seven }
import ./layout { route }

fn lines(shelf: Shelf) -> List<(Text, Int, Int?)> {
  shelf.listings.map(it => (it.reach.name, it.reach.mark(), it.best))
}

test "a reach that arrives again keeps its place and name, and takes the lower mark and best" {
  var shelf = shelf_of([eel_pie(), backwater(0)])
  plan = eel_pie().plan
  expect shelf.enter(plan, the_seven(holds: 70)) == 9 and shelf.find(plan)?.best == 77
  expect shelf.enter(plan, the_seven(holds: 1)) == 9
  expect shelf.add(eel_pie(mark: 7, name: "Ait"))
    == Arrival { reach: eel_pie(mark: 7), earlier_mark: 8 }
  expect shelf.add(eel_pie())?.earlier_mark == 7 and shelf.enter(plan, the_seven(holds: 2)) == 7
  expect lines(shelf) == [("Backwater 0", 4, none), ("Eel Pie", 7, 8)]
}

test "a tie keeps the earlier route" {
  reach = backwater(0)
  (early, late) = (route("hold 1:e4 1:f4 1:g4 hold"), route("1:e4 hold 1:f4 1:g4 hold"))
  var shelf = shelf_of([Charted.checked("Early", reach.plan, early) else panic("no finish")])
  expect shelf.add(Charted.checked("Late", reach.plan, late) else panic("no finish"))?.earlier_mark
    == 5
  expect shelf.enter(reach.plan, late) == 5 and shelf.listings[0].reach.route == early
}

test "a full shelf refuses only a new reach, and a removed one isn't brought back by a finish" {
  var shelf = shelf_of(List.filled_by(30, backwater))
  expect shelf.add(eel_pie()) is none and shelf.add(backwater(3))?.earlier_mark == 4
  shelf.remove(backwater(3).plan)
  expect shelf.enter(backwater(3).plan, backwater(3).route) is none
  expect shelf.add(eel_pie()) == Arrival { reach: eel_pie(), earlier_mark: none }
}

test "a damaged entry loses only itself" {
  sound = json.encode(Listing { reach: eel_pie(), best: 9 })
  (first, last) =
    (Listing { reach: backwater(0), best: 6 }, Listing { reach: backwater(1), best: none })
  entry: Text = each(
    sound,
    sound.replace(`,"hold"]`, "]"),
    sound.replace(`"best":9`, `"best":8`),
    sound.replace(`"best":9`, `"best":"nine"`),
    sound.replace("Eel Pie", ""),
    sound.replace(`"."`, `"#"`),
    sound.replace(`["#",`, "["),
    sound.replace(`"x":2`, `"x":99`),
    json.encode(first),
    "null",
    "[".repeat(500) + "]".repeat(500),
  )
  text = `{"listings":[` + [json.encode(first), entry, json.encode(last)].join(",") + "]}"
  shelf = Shelf.from_text(text) else panic("nothing was read")
  expect shelf.is_salvaged == (entry != sound)
  expect if entry == sound { json.encode(shelf) == text } else { shelf.listings == [first, last] }
}

test "a save with too many entries keeps the newest thirty" {
  listings = List.filled_by(31, i => Listing { reach: backwater(i), best: none })
  shelf = Shelf.from_text(json.fill(`{"listings": ?}`, listings)) else panic("nothing was read")
  expect shelf.is_salvaged and shelf.listings == listings[..30]
}
