#!/usr/bin/env node
// Links that are opened at the same moment, each in a new tab.
import { expect, run_cases } from "./chromium.mjs"
import {
  backwaters, eel_pie, eel_pie_flipped, link_to, listed, new_line, save_list, saved_line, says_full, shown,
} from "./reaches.mjs"

async function open_together(open_tab, reaches) {
  const tabs = await Promise.all(reaches.map(() => open_tab()))
  await Promise.all(tabs.map((tab, i) => tab.visit(link_to(reaches[i]))))
  return tabs
}

async function two_links(open_tab) {
  const reaches = [eel_pie, eel_pie_flipped]
  const tabs = await open_together(open_tab, reaches)
  for (const _ of ["before a reload", "after one"]) {
    for (const [i, tab] of tabs.entries()) {
      await expect("a tab's reach", () => shown(tab), [reaches[i].name, "0"])
      await expect("the list", async () => (await listed(tab)).sort(), reaches.map(new_line).sort())
    }

    for (const tab of tabs) await tab.reload()
  }

  await tabs[1].press_each("Your reaches", "Remove Eel Pie", "Remove it")
  await expect("the removed reach's tab", () => shown(tabs[0]), ["Sunbury", "0"])
  for (const tab of tabs) await tab.reload()
  for (const tab of tabs) await expect("what's left", () => listed(tab), [new_line(eel_pie_flipped)])
}

async function five_links_with_room(open_tab) {
  const [earlier, reaches] = [backwaters(0, 20), backwaters(20, 5)]
  await save_list(open_tab, earlier)
  const tabs = await open_together(open_tab, reaches)
  for (const [i, tab] of tabs.entries()) await expect("a tab's reach", () => shown(tab), [reaches[i].name, "0"])
  await expect("the new lines", async () => (await listed(tabs[0])).slice(0, 5).sort(), reaches.map(new_line))
  await expect("the earlier lines", async () => (await listed(tabs[0])).slice(5), earlier.map(saved_line))
  for (const reach of earlier) {
    await tabs[0].press_each("Your reaches", `Row ${reach.name}`)
    await expect("an unfinished attempt", () => shown(tabs[0]), [reach.name, "1"])
  }
}

async function two_links_for_the_last_place(open_tab) {
  const [earlier, reaches] = [backwaters(0, 29), backwaters(29, 2)]
  await save_list(open_tab, earlier)
  const tabs = await open_together(open_tab, reaches)
  const refusals = () => Promise.all(tabs.map(says_full))
  await expect("the refusals", async () => (await refusals()).sort(), [false, true])
  const winner = (await refusals()).indexOf(false)
  await expect("the other tab's reach", () => shown(tabs[winner]), [reaches[winner].name, "0"])
  const lines = [new_line(reaches[winner]), ...earlier.map(saved_line)]
  for (const tab of tabs) await expect("the list", () => listed(tab), lines)
}

// The other tab here stands for one whose turn is over, but whose save is slow to arrive.
async function a_save_on_its_way(open_tab) {
  const [other, tab] = [await open_tab("/elsewhere"), await open_tab()]
  await other.run(saves => {
    navigator.locks.request("own-reaches save 1", () => new Promise(() => {}))
    navigator.locks.request("own-reaches", async () => {
      while ((await navigator.locks.query()).pending.length === 0);
      setTimeout(() => Object.assign(localStorage, saves), 300)
    })
  }, { "own-reaches": JSON.stringify({ listings: [{ reach: eel_pie_flipped }] }), "own-reaches-saves": "1" })
  await tab.visit(link_to(eel_pie))
  await expect("the list", () => listed(tab), [eel_pie, eel_pie_flipped].map(new_line))
}

async function a_turn_that_never_ends(open_tab) {
  const other = await open_tab("/elsewhere")
  await other.run(() => void navigator.locks.request("own-reaches", () => new Promise(() => {})))
  const tab = await open_tab(link_to(eel_pie))
  await tab.reload()
  await expect("the tab's reach", () => shown(tab), ["Eel Pie", "0"])
}

await run_cases([
  ["two links are both listed, and one that's removed stays removed", two_links],
  ["five links leave the twenty that were listed as they were", five_links_with_room],
  ["of two links, one gets the last place and the other a sentence", two_links_for_the_last_place],
  ["a link waits for a save that its tab hasn't heard of yet", a_save_on_its_way],
  ["a link that's waiting outlasts a reload, and a tab that's frozen in its turn", a_turn_that_never_ends],
])
