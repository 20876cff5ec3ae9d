#!/usr/bin/env node
// Discard's question, in a tab that hears nothing while another starts a new draft.
import { expect, run_cases } from "./chromium.mjs"

async function left_behind(open_tab, leave, come_back) {
  const first = await open_tab("/")
  await first.press_each("Chart a reach", "Bank", "j2", "Discard")
  await expect("the question", () => first.texts("dialog h2"), ["Discard your draft?"])
  await leave(first)

  const second = await open_tab("/")
  await second.press_each("Chart a reach", "Discard", "Discard it")
  await expect("the heading", () => second.texts(".heading h2"), ["Sunbury"])
  await second.press_each("Chart a reach", "Clover adult", "a2")
  await second.run(() => document.querySelector("input").focus())
  await second.send("Input.insertText", { text: "Second" })

  await come_back(first)
  await first.send("Page.bringToFront")
  await expect("the question", () => first.texts("dialog h2"), [])
  await first.press("Chart a reach")
  const draft = () => [document.querySelector("input").value, document.querySelector(".bird.family-clover").ariaLabel]
  for (const tab of [first, second]) await expect("the draft", () => tab.run(draft), ["Second", "Swan C1 at a2"])
}

const set_state = state => tab => tab.send("Page.setWebLifecycleState", { state })

await run_cases([
  ["the question is gone after Back", open_tab =>
    left_behind(open_tab, tab => tab.visit("/elsewhere"), tab => tab.run(() => history.back()))],
  ["the question is gone from a tab that was frozen", open_tab =>
    left_behind(open_tab, set_state("frozen"), set_state("active"))],
])
