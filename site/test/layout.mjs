#!/usr/bin/env node
// Plays both sides on two phones, and measures each screen. A page test can't set the font's size.
import assert from "node:assert/strict";
import { runInPage } from "./chromium.mjs";
import { all, playTo, press, useHandSetSoundCard, waitFor } from "./page.mjs";

// The shelf has the longest words that one can have, and a damaged tape for the notice.
function prepare() {
  useHandSetSoundCard();
  const gap = { leaves: 4, returns: 20 };
  const answers = Array(10).fill({ cut: { gap, talk: 16 }, said: "faithful" });
  const tape = (beat) => ({ title: "Borrowed Telephone", answers, marks: Array(8).fill({ gap, beat }) });
  const tapes = [[99_997, tape(33)], [99_998, tape(4)], [99_999, tape(24)]];
  localStorage.setItem("shelf", JSON.stringify({ tapes }));
}

async function playBothSides() {
  const faults = new Map();

  // His bubble is meant to cover the cassette, and to lose its oldest lines.
  const isSeen = (element) =>
    element.checkVisibility({ visibilityProperty: true }) && !element.closest(".sr-only, .bubble");

  // Each word and icon, and its box. A word's box is cut down from its line's to its letters'.
  function inkIn(layer) {
    const ink = all("button svg", layer).filter(isSeen).map((icon) => {
      return { name: "an icon", element: icon.parentElement, box: icon.getBoundingClientRect() };
    });
    const walker = document.createTreeWalker(layer, NodeFilter.SHOW_TEXT);
    while (walker.nextNode()) {
      const { currentNode: text } = walker;
      if (!isSeen(text.parentElement)) continue;
      for (const { 0: name, index } of text.data.matchAll(/\S+/g)) {
        const range = new Range();
        range.setStart(text, index);
        range.setEnd(text, index + name.length);
        const { x, y, width, height } = range.getBoundingClientRect();
        const box = new DOMRect(x, y + 0.15 * height, width, 0.7 * height);
        const isBroken = new Set([...range.getClientRects()].map((it) => it.y)).size > 1;
        if (width > 0) ink.push({ name, element: text.parentElement, box, isBroken });
      }
    }
    return ink;
  }

  const touch = (a, b) =>
    Math.max(a.left, b.left) - Math.min(a.right, b.right) < 1 &&
    Math.min(a.bottom, b.bottom) - Math.max(a.top, b.top) > 0.5;
  const isWithin = (inner, outer, margin) =>
    inner.left >= outer.left + margin && inner.right <= outer.right - margin &&
    inner.top >= outer.top && inner.bottom <= outer.bottom;

  // The ratio of the light in an element's words to that in the nearest solid color behind them.
  function contrast(element) {
    const pen = new OffscreenCanvas(1, 1).getContext("2d");
    const paint = (color) => {
      pen.reset();
      pen.fillStyle = color;
      pen.fillRect(0, 0, 1, 1);
      return pen.getImageData(0, 0, 1, 1).data;
    };
    let behind = element;
    while (paint(getComputedStyle(behind).backgroundColor)[3] < 255) behind = behind.parentElement;
    const lights = [getComputedStyle(element).color, getComputedStyle(behind).backgroundColor]
      .map(paint)
      .map(([r, g, b]) => 0.05 + 0.21 * (r / 255) ** 2.2 + 0.72 * (g / 255) ** 2.2 + 0.07 * (b / 255) ** 2.2);
    return Math.max(...lights) / Math.min(...lights);
  }

  // A dialog or a toast is a layer of its own, which is meant to cover the page.
  async function look(screen, layer = document.querySelector("main")) {
    for (const animation of document.getAnimations()) animation.cancel();
    const report = (fault) => faults.has(fault) || faults.set(fault, `${screen}: ${fault}`);
    const page = document.documentElement;
    if (page.scrollWidth > page.clientWidth) report("it scrolls sideways");

    // This also covers words from a style sheet. A mark at the song's end is meant to stick out.
    for (const element of all(":not(svg, svg *, .flagged, :has(.flagged))", layer).filter(isSeen)) {
      const name = `${element.localName}.${element.classList[0] ?? ""}`;
      if (element.scrollWidth > element.clientWidth + 1) report(`${name} is too narrow`);
    }

    const ink = inkIn(layer);
    if (ink.length === 0) report("nothing was measured");
    for (const [i, { name, element, box, isBroken }] of ink.entries()) {
      const holder = element.closest("button, a, li, figure, svg, dialog, .toast, .alert, .inlay, body");
      const fits = isWithin(box, holder.getBoundingClientRect(), 2);
      if (isBroken || !fits || box.left < 0 || box.right > page.clientWidth) report(`${name} doesn't fit`);
      for (const other of ink.slice(0, i)) {
        if (touch(box, other.box)) report(`${name} touches ${other.name}`);
      }
    }

    for (const element of new Set(ink.map((it) => it.element))) {
      if (!element.closest("svg") && contrast(element) < 3) report(`"${element.textContent}" is too faint`);
    }

    for (const meter of all(".lamps")) {
      const lamps = all("span", meter).filter((it) => it.getBoundingClientRect().width >= 6);
      if (lamps.length !== 8) report(`a meter has ${lamps.length} lamps that are 6 pixels wide`);
    }
  }

  async function startTake(side, take) {
    if (take === 0) await look(`learning side ${side}`);
    await press(take === 0 ? "Start taping" : "Next take");
    await look(`side ${side}'s lead-in`);
    for (let seconds = 1; !document.querySelector(".on-air"); seconds++) await playTo(seconds);
    await look(`side ${side}'s talk`);
    await press("Stop the tape");
    await look(`side ${side}'s stopped take`);
    await press("Start this take again");
    await playTo(30);
    await look(`side ${side}'s question`);
  }

  await waitFor(".phrases");
  for (let take = 0; take < 10; take++) {
    await startTake("A", take);
    await press(["Carried on", "Slipped back", "Skipped ahead"][take % 3]);
    await look("side A's reveal");
  }
  await press("See how your head runs");
  await look("side A's report");

  // The marks are where he cut in, at the song's end, and in between.
  await press("Flip the tape");
  for (const [take, steps] of [1, 29, 18, 2, 29, 17, 27, 13].entries()) {
    await startTake("B", take);
    for (let step = 0; step < steps; step++) await press("A beat later");
    await look("side B's mark");
    await press("Confirm");
    await look("side B's reveal");
  }
  await press("See how your head runs");
  await look("side B's report");

  await press("Clear the shelf");
  await look("the question about clearing", document.querySelector("dialog[open]"));
  await press("Cancel");
  await press("Copy a link");
  await look("the word about the link", await waitFor(".toast"));

  const fontSize = parseFloat(getComputedStyle(document.documentElement).fontSize);
  return { width: document.documentElement.clientWidth, fontSize, faults: [...faults.values()] };
}

// The second tape has the widest title, and a number of five digits.
for (const tape of [1, 99_917]) {
  const phones = [{ width: 390, fontSize: 24 }, { width: 320, fontSize: 16 }];
  const play = (phone) => runInPage(`/?tape=${tape}`, { prepare, play: playBothSides, phone });
  const found = [await play(phones[0]), await play(phones[1])];
  assert.deepEqual(found, phones.map((phone) => ({ ...phone, faults: [] })));
}
