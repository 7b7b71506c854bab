#!/usr/bin/env node
// Answers some takes, kills Chromium, and looks at the shelf after it has started again.
import assert from "node:assert/strict";
import { withProfile } from "./chromium.mjs";

function preparePage() {
  // The sound card's clock races, so that each take is over at once.
  window.AudioContext = class extends OfflineAudioContext {
    constructor() {
      super(1, 48_000, 48_000);
    }

    async resume() {}

    get currentTime() {
      return performance.now();
    }
  };
  window.sleep = (seconds) => new Promise((resolve) => setTimeout(resolve, 1000 * seconds));
  window.readShelf = () => document.querySelector(".shelf small")?.textContent;
  window.press = async (label) => {
    const button = () =>
      [...document.querySelectorAll("button:enabled")].find((it) => it.textContent.includes(label));
    while (!button()) await sleep(0.05);
    button().click();
  };
}

async function answerThreeTakes() {
  for (const start of ["Start taping", "Next take", "Next take"]) {
    await press(start);
    await press("Carried on");
    await sleep(4);
  }
  return readShelf();
}

async function comeBack() {
  await sleep(4);
  return readShelf();
}

async function markThreeTakes() {
  await press("Flip the tape");
  for (const start of ["Start taping", "Next take", "Next take"]) {
    await press(start);
    await press("A beat later");
    await press("Confirm");
  }
  await sleep(4);
}

async function readOffer() {
  await sleep(4);
  const labels = [...document.querySelectorAll(".controls button")].map((it) => it.textContent);
  return [location.search, labels.find((label) => /take|taping/.test(label))];
}

await withProfile(async (visit) => {
  assert.equal(await visit("/?tape=1", preparePage, answerThreeTakes), "1 of 3 so far");
  const shelf = await visit("/?tape=1", preparePage, comeBack);
  assert.equal(shelf, "1 of 3 so far", `after a crash the shelf has every answer, not "${shelf}"`);
});

// The page picks its tape as it opens, which is before the crash's losses have been put back.
await withProfile(async (visit) => {
  await visit("/?tape=1", preparePage, markThreeTakes);
  const offer = await visit("/", preparePage, readOffer);
  assert.deepEqual(offer, ["?tape=1&side=b", "Go on with take 4"]);
});
