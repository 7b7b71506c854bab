#!/usr/bin/env node
// Plays side B on the built page's real speaker, and looks for anything that gives a take away.
import assert from "node:assert/strict";
import { runInPage } from "./chromium.mjs";
import { pictureWithout, playTo, press, useHandSetSoundCard } from "./page.mjs";

// Tape 1 is at 110 beats a minute. Each pair is where he cuts in, and where the song is due.
async function markTakes() {
  const takes = [[4, 21], [6, 21], [5, 24], [6, 26], [4, 16], [5, 21], [8, 21], [5, 17]];
  const beatsPlaying = () => Math.round(((soundCard.sound?.duration ?? 0) * 110) / 60);

  // All that's drawn at this beat, apart from the count of takes, his words and the cones.
  async function pictureAt(beat) {
    await playTo((beat * 60) / 110);
    return pictureWithout(".take-count, .shelf, .bubble p, .on-air g.moving");
  }

  const played = [];
  for (const [leaves, due] of takes) {
    await press(played.length === 0 ? "Start taping" : "Next take");
    const sounds = [beatsPlaying()];
    const talking = [];
    for (let beat = leaves + 0.02; beat < due; beat += 1.33) talking.push(await pictureAt(beat));
    talking.push(await pictureAt(due - 0.02));
    const marking = [await pictureAt(due + 0.02)];
    for (let beat = leaves; beat <= 32; beat++) {
      await press("A beat later");
      if (beat >= 30) sounds.push(beatsPlaying());
      if (leaves === 5) marking.push(await pictureAt(0.5));
    }
    await press("Confirm");
    sounds.push(beatsPlaying());
    played.push({ leaves, due, sounds, talking, marking });
  }

  await press("See how your head runs");
  return { played, verdict: document.querySelector(".inlay h2").textContent };
}

const options = { prepare: useHandSetSoundCard, play: markTakes };
const { played, verdict } = await runInPage("/?tape=1&side=b", options);
for (const { due, sounds, talking, marking } of played) {
  assert.deepEqual(sounds, [due, 2, 1, 0, 6], "the take, marks at 30 to 32, and the song are heard");
  assert.equal(new Set(talking).size, 1, "nothing moves while he talks");
  assert(!talking[0].includes("slider") && marking[0].includes("slider"), "marking opens as he stops");
}

const [first, ...others] = played.filter(({ leaves }) => leaves === 5);
for (const { due, talking, marking } of others) {
  const areAlike = talking[0] === first.talking[0] && marking.every((it, i) => it === first.marking[i]);
  assert(areAlike, `takes that are due at ${first.due} and ${due} look alike until confirmed`);
}

assert.equal(verdict, "The tune in your head jumps to the start of a phrase");
