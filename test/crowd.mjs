#!/usr/bin/env node
// Tabs change "Your reaches" at about the same moment, in every way that it can be changed. Each
// change has to be made or refused with a sentence, and nothing else may change.
import { expect, run_cases, sleep } from "./chromium.mjs"
import {
  backwater, backwaters, eel_pie, link_to, listed, new_line, save_list, saved_line, says_full, shown,
} from "./reaches.mjs"

// Each of these gets a tab ready. It gives the last step, and then what that should do to the list.
const changes = {
  async link(open_tab, number) {
    const [tab, reach] = [await open_tab(), backwater(30 + number)]
    const outcome = async () =>
      (await shown(tab))[0] === reach.name ? { adds: new_line(reach) } : (await says_full(tab)) && { refused: true }
    return [() => tab.visit(link_to(reach)), outcome]
  },

  async remove(open_tab) {
    const tab = await open_and_press(open_tab, "Your reaches", "Remove Backwater 0")
    return [() => tab.press("Remove it"), async () => ({ drops: saved_line(backwater(0)) })]
  },

  async flip(open_tab) {
    const [tab, name] = [await open_and_press(open_tab, "Your reaches"), "Backwater 1 flipped"]
    const outcome = async () =>
      (await shown(tab))[0] === name ? { adds: `${name} | 4 | none` } : (await says(tab, ".report p", "is full")) && { refused: true }
    return [() => tab.press("Flip Backwater 1"), outcome]
  },

  async finish(open_tab) {
    const tab = await open_and_press(open_tab, "Your reaches", "Row Backwater 2", "Row to f4", "Row to g4")
    const outcome = async () =>
      (await says(tab, ".verdict", "level with the mark")) && { drops: saved_line(backwater(2)), adds: "Backwater 2 | 4 | 4" }
    return [() => tab.press("Hold water"), outcome]
  },

  async trial(open_tab) {
    const draft = JSON.stringify({ name: eel_pie.name, plan: eel_pie.plan })
    await (await open_tab("/elsewhere")).run(draft => Object.assign(localStorage, { draft }), draft)
    const strokes = "e4 f4 f3 g3 f4 g4".split(" ").map(square => `Row to ${square}`)
    const tab = await open_and_press(open_tab, "Chart a reach", "Try it", ...strokes)
    const outcome = async () =>
      (await says(tab, ".verdict", "sets the mark")) ? { adds: "Eel Pie | 7 | 7" } : (await says(tab, ".verdict", "is full")) && { refused: true }
    return [() => tab.press("Hold water"), outcome]
  },
}

async function open_and_press(open_tab, ...labels) {
  const tab = await open_tab("/")
  await tab.press_each(...labels)
  return tab
}

const says = async (tab, selector, words) => (await tab.texts(selector)).join("").includes(words)

let seed = 26

function below(limit) {
  seed = (seed * 48271) % 2147483647
  return seed % limit
}

function drawn_case(size) {
  const kinds = [...Array(2 + below(3)).fill("link"), ...["remove", "flip", "finish", "trial"].filter(() => below(4) > 0)]

  // A link's tab takes a while to load, so the presses are spread over about that long.
  const delays = kinds.map(kind => below(kind === "link" ? 50 : 500))

  async function steps(open_tab) {
    const earlier = backwaters(0, size)
    await save_list(open_tab, earlier)
    const ready = []
    for (const [i, kind] of kinds.entries()) ready.push(await changes[kind](open_tab, i))
    await Promise.all(ready.map(([last_step], i) => sleep(delays[i]).then(last_step)))

    const outcomes = () => Promise.all(ready.map(([_, outcome]) => outcome()))
    await expect("the unanswered", async () => (await outcomes()).flatMap((it, i) => (it ? [] : [kinds[i]])), [])
    const done = await outcomes()
    const kept = earlier.map(saved_line).filter(line => !done.some(it => it.drops === line))
    const lines = [...kept, ...done.flatMap(it => it.adds ?? [])]
    const tab = await open_tab("/")
    await expect("the list", async () => (await listed(tab)).sort(), lines.sort())

    // A removal may have made room after a refusal.
    const least = done.some(it => it.refused) ? 30 - kinds.includes("remove") : 0
    if (lines.length < least) throw new Error(`a reach was refused with only ${lines.length} listed`)
  }

  return [`${kinds.join(", ")}, with ${size} listed`, steps]
}

async function undo_while_waiting(open_tab) {
  await save_list(open_tab, [backwater(0)])
  const tab = await open_and_press(open_tab, "Your reaches", "Row Backwater 0", "Row to f4", "Row to g4")
  const other = await open_tab("/elsewhere")
  await other.run(() => new Promise(held => navigator.locks.request("own-reaches", () => new Promise(held))).then(release => {
    window.release = release
  }))
  await tab.press_each("Hold water", "Undo")
  await other.run(() => {
    release()
    return navigator.locks.request("own-reaches", () => {})
  })
  await expect("the game", () => shown(tab), ["Backwater 0", "2"])
  await expect("the list", () => listed(tab), [saved_line(backwater(0))])
}

await run_cases([
  ...[3, 12, 27, 29].map(drawn_case),
  ["a last stroke that's waiting for its turn isn't taken after Undo", undo_while_waiting],
])
