// Helpers that run in the page. chromium.mjs declares each of them there, under the same name.

export function frame() {
  return new Promise(requestAnimationFrame);
}

// The page reads the sound's clock in one frame, and has drawn the result by the next.
export async function redraw() {
  await frame();
  await frame();
}

export function sleep(seconds) {
  return new Promise((resolve) => setTimeout(resolve, 1000 * seconds));
}

export function all(selector, within = document) {
  return [...within.querySelectorAll(selector)];
}

// The first element that matches, once there is one.
export async function waitFor(selector) {
  while (!document.querySelector(selector)) await frame();
  return document.querySelector(selector);
}

export function button(label) {
  return all("button").find((it) => it.textContent.includes(label));
}

// Waits until the button is there and enabled.
export async function press(label) {
  while (!button(label) || button(label).disabled) await frame();
  button(label).click();
  await frame();
}

// All that's drawn, apart from what the selector matches.
export function pictureWithout(selector) {
  const body = document.body.cloneNode(true);
  for (const part of all(selector, body)) part.remove();
  return body.innerHTML;
}

// Gives the page a `soundCard` whose clock stands still until it's set. It notes the `sound` that's
// playing, and the time that it `startedAt`.
export function useHandSetSoundCard() {
  window.AudioContext = function () {
    window.soundCard = new OfflineAudioContext(1, 48_000, 48_000);
    soundCard.resume = async () => {};
    return Object.defineProperty(soundCard, "currentTime", { value: 0, writable: true });
  };
  AudioBufferSourceNode.prototype.start = function (when) {
    Object.assign(soundCard, { startedAt: when, sound: this.buffer });
  };
  AudioBufferSourceNode.prototype.stop = () => (soundCard.sound = null);
}

// Sets that clock to this many seconds into the latest sound.
export async function playTo(seconds) {
  soundCard.currentTime = soundCard.startedAt + seconds;
  await redraw();
}
