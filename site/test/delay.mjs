#!/usr/bin/env node
// Checks that the picture follows the sound that reaches the ear, which a device may hold back.
import assert from "node:assert/strict";
import { runInPage } from "./chromium.mjs";
import { button, playTo, press, useHandSetSoundCard } from "./page.mjs";

// In tape 1's first take, he talks from beat 6 to beat 9, at 110 beats a minute.
async function watchTake() {
  await press("Start taping");

  const beats = [0, 0.5, 3, 5.98, 6.02, 8.9, 8.98, 9.02, 12];

  // The device can change in the middle of a sound, and some browsers don't report these delays.
  const devices = [
    {},
    { baseLatency: 0.02 },
    { outputLatency: 0.25 },
    ...[0, 0.03, 0.15, 2].map((outputLatency) => ({ baseLatency: 0.01, outputLatency })),
  ];

  const pictures = [];
  for (const beat of beats) {
    for (const device of devices) {
      delete soundCard.baseLatency;
      delete soundCard.outputLatency;
      Object.assign(soundCard, device);
      const delay = (device.baseLatency ?? 0) + (device.outputLatency ?? 0);
      await playTo((beat * 60) / 110 + delay);
      pictures.push({
        beat,
        device,
        playhead: document.querySelector(".playhead")?.getAttribute("x1"),
        digits: document.querySelector(".digits").textContent,
        isOnAir: document.querySelector(".on-air") !== null,
        canAnswer: !button("Carried on").disabled,
      });
    }
  }
  return pictures;
}

const pictures = await runInPage("/?tape=1", { prepare: useHandSetSoundCard, play: watchTake });
for (const { beat, device, playhead, digits, isOnAir, canAnswer } of pictures) {
  const when = `when beat ${beat} is heard on ${JSON.stringify(device)}`;
  assert.equal(canAnswer, beat >= 9, `answers open just as the music returns, ${when}`);
  assert.equal(isOnAir, 6 <= beat && beat < 9, `he's on air just while he talks, ${when}`);
  assert.equal(digits, beat < 6 ? `0${Math.floor(beat)}` : "--", `the counter reads ${digits} ${when}`);
  if (beat < 6) assert(Math.abs(playhead - beat) < 0.01, `the playhead is at ${playhead} ${when}`);
}
