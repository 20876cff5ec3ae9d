// Charts and steps that several files' tests use.
import json
import test_tabs { BrowserTab, css, open_blank_tab, open_tab, wait }
import ./charted { Charted }
import ./draft { Draft }
import ./game { Game, Stroke }
import ./layout { route }
import ./link
import ./plan { Plan, Surface, Tool }
import ./reaches { reaches }
import ./shelf { Arrival, Shelf }
import ./square { square }

pub const pond = """
  ..........
  ..........
  ..........
  ..........
  ..........
  ..........
  """

pub const bays = """
  ##..##...#
  ##..###..#
  ..........
  <<<<<<<<<<
  <<<<<<<<<<
  ##########
  """

pub fn after_strokes(take game: Game, strokes: [Stroke]) -> Game {
  for stroke in strokes { game.play(stroke) }
  game
}

// At the default size, a square is about 31 pixels wide.
pub fn open_phone(width: Int = 360, height: Int = 740) -> BrowserTab {
  tab = open_blank_tab()
  tab.add_touch_screen()
  tab.resize(width, height)
  tab.visit("/")
  tab
}

pub fn open_with_saved(key: Str, text: Str) -> BrowserTab {
  tab = open_blank_tab()
  tab.store(:local, key, text)
  tab.visit("/")
  tab
}

pub fn all_saved(tab: BrowserTab) -> List<(Text, Text?)> {
  tab.stored_keys(:local).map(key => (key, tab.stored(:local, key)))
}

pub fn click_each(tab: BrowserTab, labels: [Text]) {
  for label in labels { tab.click(label) }
}

pub fn tap_each(tab: BrowserTab, labels: [Text]) {
  for label in labels { tab.tap(label) }
}

// `keys` has spaces between them, as in "up h enter".
pub fn press_each(tab: BrowserTab, keys: Str) {
  for key in keys.words() { tab.press(key) }
}

// Presses Tab until this control has the focus.
pub fn tab_to(tab: BrowserTab, label: Str) {
  for _ in 0..40 {
    if tab.is_focused(label) { break }
    tab.press("tab")
  }

  expect tab.is_focused(label)
}

pub fn button_for(stroke: Stroke) -> Text {
  :row(_, to) = stroke else return "Hold water"
  "Row to {to.name()}"
}

// Takes strokes on the page, by the buttons that a player would press.
pub fn row(tab: BrowserTab, strokes: [Stroke]) {
  for stroke in strokes {
    if stroke is :row(boat, _) { tab.click("Boat {boat + 1}") }
    tab.click(button_for(stroke))
  }
}

// The strokes, the par and the birds counted.
pub fn figures(tab: BrowserTab) -> List<Text> { tab.texts(css(".figures dd")) }

pub fn status(tab: BrowserTab) -> Text {
  tab.texts(css(":is(.controls, .toolbox) [role=status]")).join("")
}

// The stroke whose forecast the page shows.
pub fn forecast(tab: BrowserTab) -> Stroke? {
  if not tab.is_visible("This stroke would startle") { return none }
  if tab.count(css(".phantom")) == 0 { return :hold }
  boat = tab.name_of(css(".grip[aria-pressed=true]")).replace("Boat ", "")
  route("{boat}:{tab.name_of(css(".aimed")).replace("Row to ", "")}")[0]
}

// Whether this is the only heading, so that no dialog or result covers it.
pub fn shows(tab: BrowserTab, heading: Str) -> Bool { tab.texts(css("h2")) == [heading] }

// `label` is as in "Swan A1 at f5".
pub fn has_bird(tab: BrowserTab, label: Str) -> Bool {
  tab.count(css(".bird[aria-label='{label}']")) == 1
}

// Where a boat lies, as in "From d4 to e4".
pub fn boat_place(tab: BrowserTab, number: Int) -> Text? {
  tab.attribute("Boat {number}", "aria-description")
}

// The page has this game's strokes and count, and each boat and bird is in its place.
pub fn expect_shows(tab: BrowserTab, game: Game) {
  expect figures(tab)[0] == "{game.strokes.size}"
  expect figures(tab)[2] == "{game.counted.size} of {game.river.birds.size}"
  for i, bird in game.river.birds {
    expect has_bird(tab, "{bird.title()} at {game.river.places[i].name()}")
  }

  // A finished reach has no buttons on its boats.
  if game.is_finished() { return }
  for i, boat in game.river.boats {
    expect boat_place(tab, i + 1) == "From {boat.stern.name()} to {boat.bow.name()}"
  }
}

// A draft of Sunbury, after each tool is used on the squares that are named with it.
pub fn drafted(edits: [(Tool, Str)]) -> Draft {
  var draft = Draft(reaches[0].start().river)
  for (tool, places) in edits {
    for place in places.words() { expect draft.apply(tool, square(place)) is none }
  }

  draft
}

pub fn open_draft() -> BrowserTab {
  tab = open_tab("/")
  tab.click("Chart a reach")
  tab
}

// What a square of the draft has, as in "Current left, Boat 2".
pub fn described(tab: BrowserTab, place: Str) -> Text? { tab.attribute(place, "aria-description") }

// Picks a tool for charting, and presses each of the squares that are named.
pub fn put(tab: BrowserTab, tool: Str, places: Str) {
  tab.click(tool)
  for place in places.words() { tab.click(place) }
}

// The seven strokes that finish Eel Pie, after so many holds.
pub fn the_seven(holds: Int = 0) -> List<Stroke> {
  route("hold ".repeat(holds) + "1:e4 1:f4 1:f3 1:g3 1:f4 1:g4 hold")
}

// The same strokes, for Eel Pie flipped.
pub fn the_seven_flipped(holds: Int = 0) -> List<Stroke> {
  route("hold ".repeat(holds) + "1:e3 1:f3 1:f4 1:g4 1:f3 1:g3 hold")
}

// Sunbury, with one more cygnet.
pub fn eel_pie(mark: Int = 9, name: Str = "Eel Pie") -> Charted {
  plan = drafted([(:cygnet(:alder), "g6")]).plan
  Charted.checked(name, plan, the_seven(holds: mark - 7)) else panic("Eel Pie can't be rowed")
}

// One of 125 reaches that differ from Sunbury only where no bird goes.
pub fn backwater(number: Int) -> Charted {
  paints = [1, 5, 25].map(unit => Tool.paint(Surface.all[number / unit % 5]))
  plan = drafted([(paints[0], "b1"), (paints[1], "c1"), (paints[2], "d1")]).plan
  Charted.checked("Backwater {number}", plan, reaches[0].best_route())
    else panic("it can't be rowed")
}

// One of the twelve, charted as it is. Runnymede's route doesn't finish upside down.
pub fn charted_from(title: Str) -> Charted {
  reach = reaches.first_where(it => it.name == title) else panic("no such reach")
  Charted.checked(title, Plan(reach.start().river), reach.best_route()) else panic("no finish")
}

pub fn address_of(reach: Charted) -> Text { "/#{link.write(reach)}" }

// From Sunbury, this charts Eel Pie and begins its trial.
pub fn try_eel_pie(tab: BrowserTab) {
  tab.click("Chart a reach")
  put(tab, "Alder cygnet", "g6")
  try_as(tab, "Eel Pie")
}

pub fn try_as(tab: BrowserTab, name: Str) {
  tab.type("Name", name)
  tab.click("Try it")
}

// The card only shows once the birds have settled.
pub fn verdict(tab: BrowserTab) -> Text {
  wait(2s)
  tab.texts(css(".verdict")).join("")
}

// The list once these have been listed, the first of them first.
pub fn shelf_of(listed: [Charted]) -> Shelf {
  var shelf = Shelf()
  for reach in listed {
    expect shelf.add(reach) == Arrival { reach, earlier_mark: none }
  }

  shelf
}

// That list, as it's saved.
pub fn shelf_text(listed: [Charted]) -> Text { json.encode(shelf_of(listed)) }

// Each line of "Your reaches", as its name, birds, mark and best.
pub fn listed(tab: BrowserTab) -> List<Text> {
  tab.click("Your reaches")
  cells = tab.texts(css("dialog span[class*=field-]"))
  tab.click("Close")
  List.filled_by(cells.size / 4, i => cells[4 * i..4 * i + 4].join(" | "))
}

// What `listed` gives for Eel Pie or its flip, under any name. `mark_and_best` is as in "9 | none".
pub fn eel_pie_line(mark_and_best: Str, name: Str = "Eel Pie") -> Text {
  "{name} | 2 adults and 2 cygnets | {mark_and_best}"
}

// Whether the dialog that `button` opens has these words.
pub fn dialog_says(tab: BrowserTab, button: Str, words: Str) -> Bool {
  tab.click(button)
  says = tab.has_text(css("dialog"), words)
  tab.click("Close")
  says
}
