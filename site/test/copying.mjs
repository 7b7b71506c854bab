#!/usr/bin/env node
// Copies a report's link in a browser that refuses. A page test's clipboard always accepts.
import assert from "node:assert/strict";
import { runInPage } from "./chromium.mjs";
import { press, waitFor } from "./page.mjs";

// Side A of tape 1 is finished, so the page opens on its report.
function prepare() {
  const answer = { cut: { gap: { leaves: 4, returns: 20 }, talk: 16 }, said: "faithful" };
  const tape = { title: "Velvet Parade", answers: Array(10).fill(answer) };
  localStorage.setItem("shelf", JSON.stringify({ tapes: [[1, tape]] }));
  navigator.clipboard.writeText = () => Promise.reject(new DOMException("", "NotAllowedError"));
}

async function copyLink() {
  await press("Copy a link to this tape");
  return (await waitFor(".toast")).textContent;
}

const said = await runInPage("/?tape=1", { prepare, play: copyLink });
assert(said.includes("This browser wouldn't copy it. Copy the page's address instead."), said);
