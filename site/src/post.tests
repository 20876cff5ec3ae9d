import codec
import json
import test_tabs { BrowserTab, css, open_tab }
import ./helpers {
  address_of, all_saved, backwater, click_each, eel_pie, eel_pie_line, figures, listed,
  open_with_saved, row, shelf_text, shows, status, the_seven, try_as, try_eel_pie, verdict,
}

with test_tabs

fn copy_eel_pie(tab: BrowserTab) -> Text {
  click_each(tab, ["Your reaches", "Copy link to Eel Pie"])
  expect tab.copied() == tab.value("The link to Eel Pie is copied.")
  tab.click("Close")
  copied = tab.copied() else panic("nothing was copied")
  (site, some(fragment)) = copied.cut_text("/#") else panic("it's no link")
  expect site.starts_with("http")
  "/#{fragment}"
}

test "two browsers trade a reach, and its mark" {
  set_time_limit(300s)
  first = open_tab("/")
  try_eel_pie(first)
  row(first, the_seven(holds: 2))
  original = copy_eel_pie(first)

  second = open_tab(original, browser: "friend")
  expect shows(second, "Eel Pie") and figures(second) == ["0", "9", "0 of 4"]
  expect listed(second) == [eel_pie_line("9 | none")]
  for (advice, holds, words) in [
    ("hold water", 0, "4 birds in 7 strokes, 2 under the mark."),
    ("row boat 1 to e4", 0, "4 birds in 7 strokes, level with the mark."),
    ("row boat 1 to e4", 2, "4 birds in 9 strokes, 2 over the mark."),
  ] {
    second.click("Hint")
    expect status(second) == "The Swan Marker would {advice}."
    row(second, the_seven(holds: holds))
    expect verdict(second) == words and listed(second) == [eel_pie_line("7 | 7")]
    second.click("Row it again")
  }

  click_each(first, ["Restart", "Row to e4"])
  first.visit(copy_eel_pie(second))
  expect figures(first)[0] == "1" and listed(first) == [eel_pie_line("7 | 9")]
  first.click("Chart a reach")
  try_as(first, "Ait")
  row(first, the_seven(holds: 1))
  expect verdict(first) == "4 birds in 8 strokes, 1 over the mark."
  first.visit(original)
  expect listed(first) == [eel_pie_line("7 | 8")]
  click_each(first, ["Your reaches", "Remove Eel Pie", "Remove it"])
  first.reload()
  expect listed(first).is_empty() and shows(first, "Sunbury")
}

test "a link acts once, and leaves a draft alone" {
  tab = open_tab("/?from=mail")
  tab.click("Chart a reach")
  tab.type("Name", "Ait")
  name = `<b>"é" & 🦢 #%2F\`
  tab.visit("/?from=mail#{link.write(eel_pie(name: name))}")
  expect shows(tab, name) and tab.address() == "/?from=mail"
  click_each(tab, ["Your reaches", css("td button", text: "Remove"), "Remove it", "Close"])

  tab.reload()
  tab.back()
  expect listed(tab).is_empty()
  tab.click("Chart a reach")
  expect tab.value("Name") == "Ait"
}

test "a copied link keeps the sender's query, and so does the address once it's opened" {
  tab = open_tab("/?from=mail#{link.write(eel_pie())}")
  click_each(tab, ["Your reaches", "Copy link to Eel Pie"])
  copied = tab.copied() else panic("nothing was copied")
  (_, some(rest)) = copied.cut_text("/?from=mail#reach=") else panic("the query is gone")
  friend = open_tab("/?from=mail#reach={rest}", browser: "friend")
  expect shows(friend, "Eel Pie") and figures(friend)[..2] == ["0", "9"]
  expect friend.address() == "/?from=mail"
}

test "a link that's pasted over a dialog is seen" {
  tab = open_tab("/")
  tab.click("Your reaches")
  tab.visit(address_of(eel_pie()))
  expect shows(tab, "Eel Pie")
}

test "a full list refuses a link to a new reach, but takes a lower mark" {
  set_time_limit(120s)
  saved = shelf_text([eel_pie(mark: 60)] + List.filled_by(29, backwater))
  tab = open_with_saved("own-reaches", saved)
  tab.visit(address_of(backwater(29)))
  expect status(tab) == "Your list is full at 30 reaches. Remove one, and open the link again."
  expect tab.stored(:local, "own-reaches") == saved
  tab.visit(address_of(eel_pie()))
  expect figures(tab) == ["0", "9", "0 of 4"] and not status(tab).contains("full")
  expect listed(tab)[29..] == [eel_pie_line("9 | none")]
}

fn cargo() -> Text { link.write(eel_pie())[link.prefix.size..] }

fn tampered(part: Str, replacement: Str) -> Text {
  text = json.encode(eel_pie())
  expect codec.base64_url(text) == cargo() and text.contains(part)
  codec.base64_url(text.replace(part, replacement))
}

test "a bad link gets a sentence, changes nothing saved, and leaves the page playable" {
  more_boats =
    ["0", "1", "9"].map(x => `,{"corner":{"x":` + x + `,"y":1},"is_upright":true}`).join("")
  bad: Text = each(
    cargo()[..cargo().size / 2],
    tampered(`,"hold"]`, "]"),
    tampered(`"hold"]`, `"hold","hold"]`),
    tampered(`{"x":6,"y":5}`, `{"x":0,"y":0}`),
    tampered(`false}`, `false}` + more_boats),
    tampered(`{"x":6,"y":5}`, `{"x":99,"y":-99}`),
    tampered(`{"x":6,"y":5}`, `{"x":5,"y":5}`),
    tampered(`"cygnets":[]}]`, `"cygnets":[{"x":9,"y":1}]}]`),
    tampered(`"row":[0,`, `"row":[-1,`),
    tampered(`"<"`, `">"`),
    tampered("Eel Pie", "x".repeat(25)),
    "%ff%",
    "",
  )
  tab = open_with_saved("own-reaches", shelf_text([eel_pie(mark: 20)]))
  tab.click("Row to e4")
  before = all_saved(tab)
  tab.visit("/#reach={bad}")
  expect status(tab) == "This link doesn't hold a reach that can be rowed."
  expect all_saved(tab) == before and tab.address() == "/"
  tab.click("Row to f4")
  expect figures(tab) == ["2", "4", "0 of 3"] and not status(tab).contains("link")
}
