#!/usr/bin/env node
// Answers some takes, kills Chromium, and looks at the shelf after it has started again.
import assert from "node:assert/strict";
import { withProfile } from "./chromium.mjs";
import { all, press, sleep } from "./page.mjs";

// The sound card's clock races, so that each take is over at once.
function prepare() {
  window.AudioContext = class extends OfflineAudioContext {
    constructor() {
      super(1, 48_000, 48_000);
    }

    async resume() {}

    get currentTime() {
      return performance.now();
    }
  };
}

function readShelf() {
  return document.querySelector(".shelf small")?.textContent;
}

async function answerThreeTakes() {
  for (const start of ["Start taping", "Next take", "Next take"]) {
    await press(start);
    await press("Carried on");
    await sleep(4);
  }
  return readShelf();
}

async function comeBack() {
  await sleep(4);
  return readShelf();
}

async function markThreeTakes() {
  await press("Flip the tape");
  for (const start of ["Start taping", "Next take", "Next take"]) {
    await press(start);
    await press("A beat later");
    await press("Confirm");
  }
  await sleep(4);
}

async function readOffer() {
  await sleep(4);
  const labels = all(".controls button").map((it) => it.textContent);
  return [location.search, labels.find((label) => /take|taping/.test(label))];
}

const playing = (play) => ({ prepare, play, helpers: [readShelf] });

await withProfile(async (visit) => {
  assert.equal(await visit("/?tape=1", playing(answerThreeTakes)), "1 of 3 so far");
  const shelf = await visit("/?tape=1", playing(comeBack));
  assert.equal(shelf, "1 of 3 so far", `after a crash the shelf has every answer, not "${shelf}"`);
});

// The page picks its tape as it opens, which is before the crash's losses have been put back.
await withProfile(async (visit) => {
  await visit("/?tape=1", playing(markThreeTakes));
  const offer = await visit("/", playing(readOffer));
  assert.deepEqual(offer, ["?tape=1&side=b", "Go on with take 4"]);
});
