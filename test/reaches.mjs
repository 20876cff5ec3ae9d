// Reaches as a link or a save holds them, and what the page shows of them.
import { expect } from "./chromium.mjs"

const square = name => ({ x: name.charCodeAt(0) - 97, y: name[1] - 1 })
const route = strokes => strokes.split(" ").map(it => (it === "hold" ? it : { row: [0, square(it)] }))
const sunbury = ["#....#####", "<<<<<<<<<<", "<<<<<<<<<<", "#.......##", "#####..###", "####....##"]

function charted(name, rows, boat, adults, cygnets, strokes) {
  const nobody = { adults: [], cygnets: [] }
  const plan = {
    surfaces: [...rows.join("")],
    boats: [{ corner: square(boat), is_upright: false }],
    broods: [{ adults: adults.map(square), cygnets: cygnets.map(square) }, nobody, nobody],
  }

  return { name, plan, route: route(strokes) }
}

export const eel_pie =
  charted("Eel Pie", sunbury, "c4", ["f5", "f6"], ["f4", "g6"], "hold hold e4 f4 f3 g3 f4 g4 hold")

export const eel_pie_flipped =
  charted("Eel Pie flipped", sunbury.toReversed(), "c3", ["f2", "f1"], ["f3", "g1"], "hold hold e3 f3 f4 g4 f3 g3 hold")

// One of 125 reaches that differ from Sunbury only where no bird goes.
export function backwater(number) {
  const paints = [1, 5, 25].map(unit => "#.<^v"[Math.floor(number / unit) % 5]).join("")
  const rows = [`#${paints}.#####`, ...sunbury.slice(1)]
  return charted(`Backwater ${number}`, rows, "c4", ["f5", "f6"], ["f4"], "e4 f4 g4 hold")
}

export const backwaters = (from, count) => Array.from({ length: count }, (_, i) => backwater(from + i))

export const link_to = reach => `/#reach=${Buffer.from(JSON.stringify(reach)).toString("base64url")}`

// Each of these has a best of 5, and an unfinished attempt of one stroke.
export async function save_list(open_tab, reaches) {
  const listings = reaches.map(reach => ({ reach, best: 5 }))
  const strokes = Object.fromEntries(reaches.map(reach => [JSON.stringify(reach.plan), route("e4")]))
  const tab = await open_tab("/elsewhere")
  await tab.run(saves => Object.assign(localStorage, saves), {
    "own-reaches": JSON.stringify({ listings }),
    "own-logbook": JSON.stringify({ strokes }),
  })
}

// The reach's name and its strokes so far.
export const shown = async tab =>
  [(await tab.texts(".heading h2"))[0], (await tab.texts(".figures dd"))[0]]

// Each line of "Your reaches", as its name, mark and best.
export async function listed(tab) {
  await tab.press("Your reaches")
  await expect("the list is open", () => tab.texts(".roster h2"), ["Your reaches"])
  const cells = await tab.texts(".field-name, .field-mark, .field-best")
  await tab.press("Close")
  return Array.from({ length: cells.length / 3 }, (_, i) => cells.slice(3 * i, 3 * i + 3).join(" | "))
}

export const new_line = reach => `${reach.name} | ${reach.route.length} | none`
export const saved_line = reach => `${reach.name} | 4 | 5`

const full = "Your list is full at 30 reaches. Remove one, and open the link again."

export const says_full = async tab => (await tab.texts(".controls [role=status]"))[0] === full
