import test_tabs { css, open_tab }
import ./helpers {
  click_each, described, figures, has_bird, open_draft, open_with_saved, press_each, put, row,
  shows, status, tab_to, verdict,
}
import ./layout { route }

with test_tabs

test "a draft begins as a nameless copy of the reach's start, and leaves its attempt alone" {
  tab = open_tab("/")
  tab.click("Reach 5, Windsor")
  row(tab, route("hold 2:f4"))
  tab.click("Chart a reach")
  expect tab.value("Name") == "" and tab.texts(css(".bird")) == ["A1", "A2", "B1", "B2"]
  expect has_bird(tab, "Swan A1 at f4") and described(tab, "g3") == "Current left, Boat 2"
  press_each(tab, "w z r")
  tab.click("Reach 5, Windsor")
  expect figures(tab)[0] == "2"
}

test "a refused edit says why, and is no step for Undo" {
  tab = open_draft()
  put(tab, "Bank", "f5")
  expect status(tab) == "That would leave a boat or a bird aground, or outside the reach."
  put(tab, "Bulrush adult", "c4")
  expect status(tab) == "That would put two things on one square."
  put(tab, "Alder adult", "b2")
  expect status(tab) == "A family can have only 2 adults."
  put(tab, "Remove", "b2")
  expect status(tab) == "Press a boat or a bird to remove it."
  expect tab.texts(css(".bird")) == ["A1", "A2", "A3"] and tab.is_disabled("Undo")
}

test "Undo takes back each edit, and leaves the name" {
  tab = open_draft()
  for surface in Surface.all { put(tab, surface.title, "a2") }
  tab.type("Name", "Lazy water")
  for surface in Surface.all.reversed() {
    expect described(tab, "a2") == surface.title
    tab.click("Undo")
  }

  expect described(tab, "a2") == "Current left" and tab.is_disabled("Undo")
  expect tab.value("Name") == "Lazy water"
}

test "a draft outlasts a reload and a visit elsewhere, until it's discarded" {
  tab = open_draft()
  put(tab, "Bulrush cygnet", "j2")
  put(tab, "Boat upright", "b2")
  tab.type("Name", "Ait")
  tab.reload()
  expect has_bird(tab, "Cygnet B1 at j2")
  click_each(tab, ["Reach 2, Shepperton", "Chart a reach"])
  expect tab.value("Name") == "Ait" and described(tab, "b3") == "Current left, Boat 2"

  click_each(tab, ["Discard", "Discard it"])
  expect shows(tab, "Shepperton")
  tab.reload()
  tab.click("Chart a reach")
  expect tab.value("Name") == "" and tab.texts(css(".bird")) == ["A1", "A2", "A3", "A4"]
}

test "the arrows stay on the chart, and come back to it from a tool" {
  tab = open_draft()
  press_each(tab, "up left down right")
  expect tab.is_focused("b2")
  tab.press_in("Clover adult", "enter")
  press_each(tab, "down space")
  expect has_bird(tab, "Swan C1 at b3")
  tab.press("z")
  expect tab.count(css(".bird")) == 3
}

test "two tabs chart one draft, and neither undoes the other's work" {
  (first, second) = (open_draft(), open_draft())
  put(first, "Bulrush adult", "i2")
  put(second, "Clover adult", "j2")
  expect first.texts(css(".bird")) == ["A1", "A2", "A3", "B1", "C1"] and first.is_disabled("Undo")
  click_each(second, ["Discard", "Discard it", "Chart a reach"])
  expect shows(first, "Sunbury")
}

test "a tab that has lost its draft isn't pulled out of its game by the next one" {
  first = open_draft()
  first.store(
    :local,
    "draft",
    each(none, some("null"), some("damaged")),
    is_heard: each(true, false),
  )
  first.reload()
  first.click("Row to e4")
  _ = open_draft()
  expect shows(first, "Sunbury") and figures(first)[0] == "1"
}

test "a saved draft that can't be read is no draft" {
  tab = open_with_saved("draft", `{"name":"Ait","plan":{"surfaces":[],"boats":[],"broods":[]}}`)
  tab.click("Chart a reach")
  expect tab.value("Name") == "" and tab.count(css(".bird")) == 3
}

test "with no room to save, a draft lasts as long as the page" {
  tab = open_tab("/")
  tab.set_storage_full(true)
  tab.click("Chart a reach")
  put(tab, "Alder cygnet", "g5 g6")
  expect tab.count(css(".bird")) == 5
    and tab.is_visible("Your changes couldn't be saved on this device.")
}

test "a reach is charted, tried and found in the list by the keys alone" {
  set_time_limit(180s)
  tab = open_tab("/")
  for label in ["Chart a reach", "Alder cygnet"] {
    tab_to(tab, label)
    tab.press("enter")
  }

  press_each(tab, "right ".repeat(6) + "down ".repeat(5) + "enter")
  tab_to(tab, "Name")
  press_each(tab, "shift+e e l space shift+p i e")
  tab_to(tab, "Try it")
  press_each(
    tab,
    "enter w w right enter right enter up enter right enter down down enter right enter w",
  )
  expect verdict(tab) == "4 birds in 9 strokes, which sets the mark."
  tab.press("enter")
  expect tab.texts(css("td span[class*=field-]")) == ["Eel Pie", "2 adults and 2 cygnets", "9", "9"]
}
