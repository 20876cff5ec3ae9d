#!/usr/bin/env node
// The list is changed just once, whether the browser's locks are missing, refused or taken away.
import { expect, run_cases } from "./chromium.mjs"
import { eel_pie, link_to, listed, new_line, shown } from "./reaches.mjs"

// `prepare` runs in the tab before each page that it loads.
async function open_link(open_tab, prepare, ...values) {
  const tab = await open_tab()
  await tab.send("Page.enable")
  await tab.send("Page.addScriptToEvaluateOnNewDocument", { source: `(${prepare})(...${JSON.stringify(values)})` })
  await tab.visit(link_to(eel_pie))
  await expect("the link, once it's answered", () => tab.run(() => location.hash), "")
  return tab
}

// As on plain http.
function remove_locks() {
  delete Navigator.prototype.locks
}

// As where storage is blocked.
function refuse_locks() {
  navigator.locks.request = () => Promise.reject(new DOMException("Blocked", "SecurityError"))
}

async function without_turns(open_tab, prepare) {
  const tab = await open_link(open_tab, prepare)
  await tab.press_each(..."e4 f4 f3 g3 f4 g4".split(" ").map(square => `Row to ${square}`), "Hold water")
  await expect("the result", () => tab.texts(".verdict"), ["4 birds in 7 strokes, 2 under the mark."])
  await tab.press_each("Your reaches", "Flip Eel Pie")
  await expect("the flip", () => tab.texts("h2"), ["Eel Pie flipped"])
  await tab.press_each("Your reaches", "Remove Eel Pie", "Remove it")
  await expect("the names", () => tab.texts(".field-name"), ["Eel Pie flipped"])
  await tab.reload()
  await expect("the tab's reach", () => shown(tab), ["Eel Pie flipped", "0"])
  await expect("the list", () => listed(tab), ["Eel Pie flipped | 7 | none"])
  await expect("the saves made in a turn", () => tab.run(() => localStorage.getItem("own-reaches-saves")), null)
}

// A turn queries the locks once before its work, and once after it has saved. This takes the lock
// away at one of those, as another tab would, and counts how often the page asks for it.
function steal_lock(at_query) {
  const locks = navigator.locks
  const [request, query] = [locks.request.bind(locks), locks.query.bind(locks)]
  let queries = 0
  window.requests = 0
  locks.request = (name, ...rest) => {
    if (name === "own-reaches") window.requests += 1
    return request(name, ...rest)
  }

  locks.query = async () => {
    if (++queries === at_query) await request("own-reaches", { steal: true }, () => {})
    return query()
  }
}

async function lost_turn(open_tab, at_query, requests) {
  const tab = await open_link(open_tab, steal_lock, at_query)
  await expect("the tab's reach", () => shown(tab), ["Eel Pie", "0"])
  await expect("the list", () => listed(tab), [new_line(eel_pie)])
  await expect("the requests for a turn", () => tab.run(() => window.requests), requests)
}

await run_cases([
  ["with no locks, a link, a finish, a flip and a removal all change the list", open_tab =>
    without_turns(open_tab, remove_locks)],
  ["with locks refused, a link, a finish, a flip and a removal all change the list", open_tab =>
    without_turns(open_tab, refuse_locks)],
  ["a tab that loses its turn before its work asks for another", open_tab => lost_turn(open_tab, 1, 2)],
  ["a tab that loses its turn after its work doesn't ask for another", open_tab => lost_turn(open_tab, 2, 1)],
])
