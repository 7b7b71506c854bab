#!/usr/bin/env node
// Plays both sides on two phones, and measures each screen. A page test can't set the font's size.
import assert from "node:assert/strict";
import { runInPage } from "./chromium.mjs";

// The sound card's clock is set by hand.
function preparePage() {
  window.AudioContext = function () {
    window.soundCard = new OfflineAudioContext(1, 48_000, 48_000);
    soundCard.resume = async () => {};
    return Object.defineProperty(soundCard, "currentTime", { value: 0, writable: true });
  };
}

async function playBothSides() {
  const faults = new Set();
  const frame = () => new Promise(requestAnimationFrame);
  const all = (selector, within = document) => [...within.querySelectorAll(selector)];
  const button = (label) => all("button:enabled").find((it) => it.textContent.includes(label));

  async function press(label) {
    while (!button(label)) await frame();
    button(label).click();
    await frame();
  }

  async function wait(seconds) {
    soundCard.currentTime += seconds;
    await frame();
    await frame();
  }

  function look(screen) {
    const report = (fault) => faults.add(`${screen}: ${fault}`);
    const page = document.documentElement;
    if (page.scrollWidth > page.clientWidth) report("it scrolls sideways");
    for (const phrase of all(".phrases button")) {
      const [box, contents] = [phrase.getBoundingClientRect(), new Range()];
      contents.selectNodeContents(phrase);
      if (contents.getBoundingClientRect().width > box.width - 4) report("the phrase buttons touch");
    }
    for (const meter of all(".lamps")) {
      const lamps = all("span", meter).filter((it) => it.getBoundingClientRect().width >= 6);
      if (lamps.length !== 8) report(`a meter has ${lamps.length} lamps that are 6 pixels wide`);
    }
  }

  while (!button("Start taping")) await frame();
  look("learning");
  for (let take = 0; take < 10; take++) {
    await press(take === 0 ? "Start taping" : "Next take");
    await wait(30);
    await press("Carried on");
  }
  await press("See how your head runs");
  look("side A's report");

  await press("Flip the tape");
  for (let take = 0; take < 8; take++) {
    await press(take === 0 ? "Start taping" : "Next take");
    await wait(30);
    await press("A beat later");
    await press("Confirm");
  }
  await press("See how your head runs");
  look("side B's report");

  const fontSize = parseFloat(getComputedStyle(document.documentElement).fontSize);
  return { width: document.documentElement.clientWidth, fontSize, faults: [...faults] };
}

const phones = [{ width: 390, fontSize: 24 }, { width: 320, fontSize: 16 }];
const found = [];
for (const phone of phones) found.push(await runInPage("/?tape=1", preparePage, playBothSides, phone));
assert.deepEqual(found, phones.map((phone) => ({ ...phone, faults: [] })));
