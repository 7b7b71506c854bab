#!/usr/bin/env node
// Answers some takes, kills Chromium, and looks at the shelf after it has started again.
import assert from "node:assert/strict";
import { withProfile } from "./chromium.mjs";

function preparePage() {
  // The sound card's clock races, so that each take is over at once.
  window.AudioContext = class extends OfflineAudioContext {
    constructor() {
      super(1, 48_000, 48_000);
    }

    async resume() {}

    get currentTime() {
      return performance.now();
    }
  };
  window.sleep = (seconds) => new Promise((resolve) => setTimeout(resolve, 1000 * seconds));
  window.readShelf = () => document.querySelector(".shelf small")?.textContent;
}

async function answerThreeTakes() {
  async function press(label) {
    const button = () =>
      [...document.querySelectorAll("button:enabled")].find((it) => it.textContent.includes(label));
    while (!button()) await sleep(0.05);
    button().click();
  }

  for (const start of ["Start taping", "Next take", "Next take"]) {
    await press(start);
    await press("Carried on");
    await sleep(4);
  }
  return readShelf();
}

async function comeBack() {
  await sleep(4);
  return readShelf();
}

await withProfile(async (visit) => {
  assert.equal(await visit("/?tape=1", preparePage, answerThreeTakes), "1 of 3 so far");
  const shelf = await visit("/?tape=1", preparePage, comeBack);
  assert.equal(shelf, "1 of 3 so far", `after a crash the shelf has every answer, not "${shelf}"`);
});
