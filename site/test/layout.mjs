#!/usr/bin/env node
// Plays both sides on two phones, and measures each screen. A page test can't set the font's size.
import assert from "node:assert/strict";
import { runInPage } from "./chromium.mjs";
import * as measure from "./measure.mjs";
import { faultsIn } from "./measure.mjs";
import { playTo, press, useHandSetSoundCard, waitFor } from "./page.mjs";

// The shelf has the longest words that one can have, and a damaged tape for the notice.
function prepare() {
  useHandSetSoundCard();
  const gap = { leaves: 4, returns: 20 };
  const answers = Array(10).fill({ cut: { gap, talk: 16 }, said: "faithful" });
  const tape = (beat) => ({ title: "Borrowed Telephone", answers, marks: Array(8).fill({ gap, beat }) });
  const tapes = [[99_997, tape(33)], [99_998, tape(4)], [99_999, tape(24)]];
  localStorage.setItem("shelf", JSON.stringify({ tapes }));
}

// Plays up to the question. This and the next three call `look` on each screen that they reach.
async function startTake(look, side, take) {
  if (take === 0) look(`learning side ${side}`);
  await press(take === 0 ? "Start taping" : "Next take");
  look(`side ${side}'s lead-in`);
  for (let seconds = 1; !document.querySelector(".on-air"); seconds++) await playTo(seconds);
  look(`side ${side}'s talk`);
  await press("Stop the tape");
  look(`side ${side}'s stopped take`);
  await press("Start this take again");
  await playTo(30);
  look(`side ${side}'s question`);
}

async function playSideA(look) {
  for (let take = 0; take < 10; take++) {
    await startTake(look, "A", take);
    await press(["Carried on", "Slipped back", "Skipped ahead"][take % 3]);
    look("side A's reveal");
  }
  await press("See how your head runs");
  look("side A's report");
}

// The marks are where he cut in, at the song's end, and in between.
async function playSideB(look) {
  for (const [take, steps] of [1, 29, 18, 2, 29, 17, 27, 13].entries()) {
    await startTake(look, "B", take);
    for (let step = 0; step < steps; step++) await press("A beat later");
    look("side B's mark");
    await press("Confirm");
    look("side B's reveal");
  }
  await press("See how your head runs");
  look("side B's report");
}

async function openLayers(look) {
  await press("Clear the shelf");
  look("the question about clearing", await waitFor("dialog[open]"));
  await press("Cancel");
  await press("Copy a link");
  look("the word about the link", await waitFor(".toast"));
}

// Each fault is given once, with the first screen that had it.
async function measureEveryScreen() {
  const faults = new Map();
  function look(screen, layer = document.querySelector("main")) {
    for (const fault of faultsIn(layer)) {
      if (!faults.has(fault)) faults.set(fault, `${screen}: ${fault}`);
    }
  }

  await waitFor(".inlay");
  await playSideA(look);
  await press("Flip the tape");
  await playSideB(look);
  await openLayers(look);

  const fontSize = parseFloat(getComputedStyle(document.documentElement).fontSize);
  return { width: document.documentElement.clientWidth, fontSize, faults: [...faults.values()] };
}

const helpers = [...Object.values(measure), startTake, playSideA, playSideB, openLayers];

// The second tape has the widest title, and a number of five digits.
for (const tape of [1, 99_917]) {
  for (const phone of [{ width: 390, fontSize: 24 }, { width: 320, fontSize: 16 }]) {
    const options = { prepare, play: measureEveryScreen, helpers, phone };
    assert.deepEqual(await runInPage(`/?tape=${tape}`, options), { ...phone, faults: [] });
  }
}
