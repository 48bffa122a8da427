#!/usr/bin/env node
// Listens to the built site in Chromium. A page test sees only what the speaker is sent, so this is
// the one check that the sound gets from there to the browser's output.
import assert from "node:assert/strict";
import { readFileSync } from "node:fs";
import { waitFor, withTab } from "./support/chromium.mjs";

// It isn't the voice's own rate, so a buffer that's given the wrong one plays at the wrong speed.
const outputRate = 48_000;
const quietest = 0.01;

// No pause within a line is as long as this.
const longSilence = 0.8 * outputRate;

const recorder = `registerProcessor("recorder", class extends AudioWorkletProcessor {
  process([[samples = new Float32Array(128)]]) {
    this.port.postMessage(samples);
    return true;
  }
});`;

// Runs in the page. The game gets a real AudioContext, whose destination records what reaches it.
function installEar(sampleRate, progress) {
  localStorage.setItem("progress", progress);
  const context = new AudioContext({ sampleRate });
  const ear = (window.ear = { context, heard: [], isReady: false });
  window.AudioContext = new Proxy(AudioContext, { construct: () => context });
  context.audioWorklet.addModule("/recorder.js").then(() => {
    const node = new AudioWorkletNode(context, "recorder");
    node.port.onmessage = ({ data }) => ear.heard.push(...data);
    node.connect(context.destination);
    Object.defineProperty(context, "destination", { value: node });
    ear.isReady = true;
  });
}

const isLoud = (sample) => Math.abs(sample) > quietest;
const takeHeard = (tab) => tab.run(() => ear.heard.splice(0));

// Time is counted in samples, so a slow machine hears the same as a fast one.
async function listenUntil(tab, what, isDone) {
  let heard = [];
  await waitFor(what, async () => isDone((heard = heard.concat(await takeHeard(tab)))));
  return heard;
}

async function hearStartOf(tab, button) {
  await takeHeard(tab);
  await tab.click(button);
  await listenUntil(tab, `a sound from "${button}"`, (heard) => heard.some(isLoud));
}

async function hearAllOf(tab, button) {
  await takeHeard(tab);
  await tab.click(button);
  const hasEnded = (heard) => heard.some(isLoud) && !heard.slice(-longSilence).some(isLoud);
  return listenUntil(tab, `a sound from "${button}", and its end`, hasEnded);
}

function readWav(bytes) {
  const length = bytes.readUInt32LE(40) / 2;
  const samples = Array.from({ length }, (_, at) => bytes.readInt16LE(44 + 2 * at) / 32768);
  return { rate: bytes.readUInt32LE(24), samples };
}

// Checks that the last thing heard was all of this recording, with nothing on top of it.
function assertEndsWith(heard, { rate, samples }, message) {
  const step = outputRate / rate;
  const wanted = samples.slice(samples.findIndex(isLoud), samples.findLastIndex(isLoud) + 1);
  const start = heard.findLastIndex(isLoud) - step * (wanted.length - 1);
  const matchesFrom = (from) =>
    wanted.every((sample, at) => Math.abs(sample - heard[Math.round(from + step * at)]) < 0.001);

  // Rounding and resampling can move the last loud sample a little.
  const starts = Array.from({ length: 1001 }, (_, at) => start - 500 + at);
  assert(starts.some(matchesFrom), message);
}

await withTab({ "/recorder.js": recorder }, async (tab) => {
  await tab.visit(installEar, outputRate, readFileSync("site/src/first_edition_save.json", "utf8"));
  await waitFor("the recorder", () => tab.run(() => window.ear?.isReady));

  await tab.click("Download the confession");
  const confession = readWav(await tab.downloaded("parrot-confession-crackers.wav"));
  assert(confession.samples.filter(isLoud).length > 4 * confession.rate, "the file is too short");
  const playedBack = await hearAllOf(tab, "Play it back");
  assertEndsWith(playedBack, confession, "the confession that's heard isn't the one in the file");

  const denial = { rate: outputRate, samples: await hearAllOf(tab, "Play exhibit A") };
  await hearStartOf(tab, "Play it back");
  assertEndsWith(await hearAllOf(tab, "Play exhibit A"), denial, "a new line didn't end the last");

  // A phone does this when a call comes.
  await tab.run(() => ear.context.suspend());
  assertEndsWith(await hearAllOf(tab, "Play exhibit A"), denial, "the sound didn't wake up whole");

  await hearStartOf(tab, "Play it back");
  await tab.click("Turn the sound off");
  await takeHeard(tab);
  const muted = await listenUntil(tab, "two seconds", (heard) => heard.length > 2 * outputRate);
  assert(!muted.slice(-longSilence).some(isLoud), "muting didn't stop the voice");
});
