// Charts and steps that several files' tests use.
import test_tabs { BrowserTab, css }
import ./game { Game, Stroke }

pub const pond = """
  ..........
  ..........
  ..........
  ..........
  ..........
  ..........
  """

pub const bays = """
  ##..##...#
  ##..###..#
  ..........
  <<<<<<<<<<
  <<<<<<<<<<
  ##########
  """

pub fn after_strokes(take game: Game, strokes: [Stroke]) -> Game {
  for stroke in strokes { game.play(stroke) }
  game
}

// Takes strokes on the page, by the buttons that a player would press.
pub fn row(tab: BrowserTab, strokes: [Stroke]) {
  for stroke in strokes {
    match stroke {
      :hold => tab.click("Hold water")
      :row(boat, to) => {
        tab.click("Boat {boat + 1}")
        tab.click("Row to {to.name()}")
      }
    }
  }
}

// The strokes, the par and the birds counted.
pub fn figures(tab: BrowserTab) -> List<Text> { tab.texts(css(".figures dd")) }

pub fn status(tab: BrowserTab) -> Text { tab.texts(css(".controls [role=status]")).join("") }
