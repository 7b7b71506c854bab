#!/usr/bin/env node
// Listens to the built page. Its real speaker plays into Chromium's Web Audio, which renders
// offline in place of a sound card, so the sound and the picture can be compared at exact times.
import assert from "node:assert/strict";
import { runInPage } from "./chromium.mjs";
import { all, button, pictureWithout, press, redraw } from "./page.mjs";

// A sound card's rate, which isn't the page's.
const rate = 48_000;

// Tape 1 is at 110 beats a minute, and each note is its eighth and its MIDI pitch. In its first
// take the song leaves at beat 6, he talks for 3 beats, and it returns at beat 12.
const beat = 26_181;
const notes = [
  [0, 66], [3, 68], [4, 66], [6, 62], [7, 64], [8, 68], [10, 66], [12, 68],
  [16, 69], [19, 71], [20, 69], [22, 66], [23, 68], [24, 73], [26, 71], [28, 73],
  [32, 74], [34, 78], [36, 74], [39, 78], [40, 76], [42, 78], [44, 76],
  [48, 80], [51, 78], [52, 76], [54, 73], [55, 71], [56, 69], [58, 68], [60, 66],
];

function prepare() {
  // He says the same on every run, so that a failure can be repeated.
  let seed = 1;
  crypto.getRandomValues = (numbers) => {
    const bytes = new Uint8Array(numbers.buffer, numbers.byteOffset, numbers.byteLength);
    bytes.forEach((_, i) => (bytes[i] = seed = (seed * 48_271) % 2_147_483_647));
    return numbers;
  };

  window.AudioContext = class extends OfflineAudioContext {
    constructor() {
      super(1, 40 * 48_000, 48_000);
      window.soundCard = this;
    }

    // Like a phone's, this context stays still until the page resumes it.
    async resume() {
      this.isAwake = true;
    }

    async playUntil(seconds) {
      if (!this.isAwake) throw new Error("the page never resumed its sound");
      const paused = this.suspend(seconds);
      if (this.rendered) await super.resume();
      else this.rendered = this.startRendering();
      await paused;
    }

    async finish() {
      await super.resume();
      return (await this.rendered).getChannelData(0);
    }
  };
}

// Plays the song through, starts a take while the song is playing again, and stops a second take.
async function playSession() {
  const pictures = [];
  let tenths = 0;
  async function pressAndListen(label, seconds) {
    await press(label);
    for (const end = tenths + 10 * seconds; tenths < end; ) {
      await soundCard.playUntil(++tenths / 10);
      await redraw();
      pictures.push({
        at: Math.round(soundCard.currentTime * soundCard.sampleRate),
        playhead: document.querySelector(".playhead")?.getAttribute("x1"),
        digits: document.querySelector(".digits").textContent,
        isOnAir: document.querySelector(".on-air") !== null,
        canAnswer: button("Carried on")?.disabled === false,
        // His words and the loudspeakers' cones move with his voice.
        still: pictureWithout(".bubble p, g.moving"),
        cones: all("g.moving").map((it) => it.getAttribute("transform")),
        animations: document.getAnimations().filter((it) => !(it instanceof CSSTransition)).length,
      });
    }
  }

  await pressAndListen("Play the song", 19);
  await pressAndListen("Play the song", 1);
  await pressAndListen("Start taping", 10);
  await pressAndListen("Start this take again", 1);
  await pressAndListen("Stop the tape", 1);
  const reader = new FileReader();
  reader.readAsDataURL(new Blob([await soundCard.finish()]));
  await new Promise((resolve) => (reader.onload = resolve));
  return { pictures, sound: reader.result.split(",")[1] };
}

const session = await runInPage("/?tape=1", { prepare, play: playSession });
const sound = new Float32Array(Uint8Array.from(Buffer.from(session.sound, "base64")).buffer);

const peak = (samples) => samples.reduce((most, sample) => Math.max(most, Math.abs(sample)), 0);
const dot = (a, b) => a.reduce((sum, sample, i) => sum + sample * b[i], 0);
const areAlike = (a, b) => peak(a.map((sample, i) => sample - b[i])) < 0.002;

// A sound's place on the sound card's clock, its beats, and the pictures that were drawn meanwhile.
function heardBetween(fromSeconds, toSeconds) {
  // Rendering pauses only between blocks of 128 samples, so a press can come that much late.
  const pressed = fromSeconds * rate + 128;
  const delay = sound.subarray(pressed).findIndex((sample) => Math.abs(sample) > 1e-4);
  assert(0 <= delay && delay < 0.2 * rate, "a sound starts soon after the press");
  const start = pressed + delay;
  const at = (beats) => start + Math.round(beats * beat);
  return {
    beats: (from, to) => sound.subarray(at(from), at(to)),
    after: (beats) => sound.subarray(at(beats), toSeconds * rate),
    pictures: session.pictures
      .filter((picture) => start < picture.at && picture.at < toSeconds * rate)
      .map((picture) => ({ ...picture, beat: (picture.at - start) / beat })),
  };
}

function presence(samples, pitch) {
  const turn = (2 * Math.PI * 440 * 2 ** ((pitch - 69) / 12)) / rate;
  const wave = (shape) => samples.map((_, i) => shape(turn * i));
  return Math.hypot(dot(samples, wave(Math.cos)), dot(samples, wave(Math.sin)));
}

const song = heardBetween(0, 19);
for (const [eighth, pitch] of notes) {
  const samples = song.beats(eighth / 2 + 0.15, eighth / 2 + 0.4);
  const rivals = [-12, -2, -1, -0.25, 0.25, 1, 2, 12].map((by) => presence(samples, pitch + by));
  assert(presence(samples, pitch) > Math.max(...rivals), `the note at eighth ${eighth} is in tune`);
}

assert(0.4 < peak(song.beats(0, 32)) && peak(song.beats(0, 32)) < 1, "it's loud and unclipped");
assert(peak(song.beats(31.9, 32)) > 0.01 && peak(song.after(32)) === 0, "the song lasts 32 beats");
assert(song.pictures.length > 180, "the song was watched");
for (const { beat, playhead } of song.pictures.filter((picture) => picture.beat < 32)) {
  assert(Math.abs(playhead - beat) < 0.01, `the playhead is at ${playhead}, and not ${beat}`);
}

for (const { beat, digits } of song.pictures) {
  const readings = [beat - 0.01, beat + 0.01].map((it) => Math.min(32, Math.floor(it)));
  assert(readings.includes(Number(digits)), `the counter reads ${digits} at beat ${beat}`);
}

const take = heardBetween(20, 30);
assert(areAlike(take.beats(0, 6), song.beats(0, 6)), "a take starts as the song, and replaces it");
assert(areAlike(take.beats(9, 14.9), song.beats(12, 17.9)), "the song returns at beat 12");
assert(peak(take.beats(14.998, 15)) < 0.01 && peak(take.after(15)) === 0, "a take fades out");
assert(peak(take.beats(6, 9)) > 0.3, "the announcer is heard");
for (let from = 0; from <= 29; from++) {
  const music = song.beats(from, from + 3);
  const share = dot(music, take.beats(6, 9)) / dot(music, music);
  assert(Math.abs(share) < 0.1, `the song from beat ${from} isn't heard under him`);
}

assert(take.pictures.length > 90, "the take was watched");
for (const { beat, isOnAir, canAnswer } of take.pictures) {
  assert.equal(isOnAir, 6 <= beat && beat < 9, `he's on air just while he talks, at beat ${beat}`);
  assert.equal(canAnswer, beat >= 9, `answers open just as the music returns, at beat ${beat}`);
}

const onAir = take.pictures.filter((picture) => picture.isOnAir);
assert.equal(new Set(onAir.map(({ still }) => still)).size, 1, "nothing moves while he talks");
for (const { beat, cones, animations } of onAir) {
  const voice = 1 + 0.16 * peak(take.beats(beat, beat + 0.055));
  const sizes = cones.map((cone) => Number(cone.match(/^scale\((.*)\)$/)[1]));
  const following = sizes.filter((size) => Math.abs(size - voice) < 0.005);
  assert.equal(following.length, 2, "both cones move with his voice alone");
  assert.equal(animations, 0, "no style animates while he talks");
}

assert(areAlike(heardBetween(30, 31).beats(0, 1), song.beats(0, 1)), "a take starts again");
assert.equal(peak(sound.subarray(31 * rate + 128)), 0, "a stopped take falls silent");
