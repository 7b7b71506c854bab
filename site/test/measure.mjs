// Finds what's wrong with a screen's layout, for layout.mjs. All of this runs in the page.
import { all } from "./page.mjs";

// A dialog or a toast is a layer of its own, which is meant to cover the page.
export function faultsIn(layer) {
  for (const animation of document.getAnimations()) animation.cancel();
  const ink = inkIn(layer);
  if (ink.length === 0) return ["nothing was measured"];
  return [...overflows(layer), ...misfits(ink), ...faintWords(ink), ...missingLamps()];
}

export function* overflows(layer) {
  const page = document.documentElement;
  if (page.scrollWidth > page.clientWidth) yield "it scrolls sideways";

  // This also covers words from a style sheet. A mark at the song's end is meant to stick out.
  for (const element of all(":not(svg, svg *, .flagged, :has(.flagged))", layer).filter(isSeen)) {
    const name = `${element.localName}.${element.classList[0] ?? ""}`;
    if (element.scrollWidth > element.clientWidth + 1) yield `${name} is too narrow`;
  }
}

export function* misfits(ink) {
  const { clientWidth } = document.documentElement;
  for (const [i, { name, element, box, isBroken }] of ink.entries()) {
    const holder = element.closest("button, a, li, figure, svg, dialog, .toast, .alert, .inlay, body");
    const fits = isWithin(box, holder.getBoundingClientRect(), 2);
    if (isBroken || !fits || box.left < 0 || box.right > clientWidth) yield `${name} doesn't fit`;
    for (const other of ink.slice(0, i)) {
      if (touch(box, other.box)) yield `${name} touches ${other.name}`;
    }
  }
}

export function* faintWords(ink) {
  for (const element of new Set(ink.map((it) => it.element))) {
    if (!element.closest("svg") && contrast(element) < 3) yield `"${element.textContent}" is too faint`;
  }
}

export function* missingLamps() {
  for (const meter of all(".lamps")) {
    const lamps = all("span", meter).filter((it) => it.getBoundingClientRect().width >= 6);
    if (lamps.length !== 8) yield `a meter has ${lamps.length} lamps that are 6 pixels wide`;
  }
}

// His bubble is meant to cover the cassette, and to lose its oldest lines.
export function isSeen(element) {
  return element.checkVisibility({ visibilityProperty: true }) && !element.closest(".sr-only, .bubble");
}

export function touch(a, b) {
  return (
    Math.max(a.left, b.left) - Math.min(a.right, b.right) < 1 &&
    Math.min(a.bottom, b.bottom) - Math.max(a.top, b.top) > 0.5
  );
}

export function isWithin(inner, outer, margin) {
  return (
    inner.left >= outer.left + margin && inner.right <= outer.right - margin &&
    inner.top >= outer.top && inner.bottom <= outer.bottom
  );
}

// Each word and icon, and its box. A word's box is cut down from its line's to its letters'.
export function inkIn(layer) {
  const ink = all("button svg", layer).filter(isSeen).map((icon) => {
    return { name: "an icon", element: icon.parentElement, box: icon.getBoundingClientRect() };
  });
  const walker = document.createTreeWalker(layer, NodeFilter.SHOW_TEXT);
  while (walker.nextNode()) {
    const { currentNode: text } = walker;
    if (!isSeen(text.parentElement)) continue;
    for (const { 0: name, index } of text.data.matchAll(/\S+/g)) {
      const range = new Range();
      range.setStart(text, index);
      range.setEnd(text, index + name.length);
      const { x, y, width, height } = range.getBoundingClientRect();
      const box = new DOMRect(x, y + 0.15 * height, width, 0.7 * height);
      const isBroken = new Set([...range.getClientRects()].map((it) => it.y)).size > 1;
      if (width > 0) ink.push({ name, element: text.parentElement, box, isBroken });
    }
  }
  return ink;
}

// The ratio of the light in an element's words to that in the nearest solid color behind them.
export function contrast(element) {
  const pen = new OffscreenCanvas(1, 1).getContext("2d");
  const paint = (color) => {
    pen.reset();
    pen.fillStyle = color;
    pen.fillRect(0, 0, 1, 1);
    return pen.getImageData(0, 0, 1, 1).data;
  };
  let behind = element;
  while (paint(getComputedStyle(behind).backgroundColor)[3] < 255) behind = behind.parentElement;
  const lights = [getComputedStyle(element).color, getComputedStyle(behind).backgroundColor]
    .map(paint)
    .map(([r, g, b]) => 0.05 + 0.21 * (r / 255) ** 2.2 + 0.72 * (g / 255) ** 2.2 + 0.07 * (b / 255) ** 2.2);
  return Math.max(...lights) / Math.min(...lights);
}
