#!/usr/bin/env node
// Checks the built site's computed styles, scrolling and selection in Chromium, which a page test
// can't read.
import assert from "node:assert/strict";
import { readFileSync } from "node:fs";
import { waitFor, withTab } from "./support/chromium.mjs";

// Runs in the page. A tile sounds only for a moment, so its colors are noted as that begins.
function prepare(progress) {
  localStorage.setItem("progress", progress);
  localStorage.setItem("muted", "true");
  const requests = { crackers: Array(6).fill("Massachusetts").join(" ") };
  const benches = { crackers: [[9, Array(12).fill({ strip: 0, from: 0, to: 4 })]] };
  localStorage.setItem("drafts", JSON.stringify({ benches, requests }));

  const paint = new OffscreenCanvas(1, 1).getContext("2d");
  function rgb(color) {
    paint.fillStyle = color;
    paint.fillRect(0, 0, 1, 1);
    return [...paint.getImageData(0, 0, 1, 1).data.slice(0, 3)];
  }

  new MutationObserver(() => {
    const tile = document.querySelector(".strip .sounding:hover");
    if (!tile) return;
    for (const transition of tile.getAnimations()) transition.finish();
    const { color, backgroundColor } = getComputedStyle(tile);
    window.hoveredColors = [rgb(color), rgb(backgroundColor)];
  }).observe(document, { subtree: true, attributeFilter: ["class"] });
}

// These are WCAG's definitions.
function luminance(rgb) {
  const linear = (it) => (it <= 0.04045 ? it / 12.92 : ((it + 0.055) / 1.055) ** 2.4);
  const [r, g, b] = rgb.map((it) => linear(it / 255));
  return 0.2126 * r + 0.7152 * g + 0.0722 * b;
}

function contrast(colors) {
  const [dark, light] = colors.map(luminance).sort((a, b) => a - b);
  return (light + 0.05) / (dark + 0.05);
}

function countRingedTiles() {
  const ringWidth = (tile) => parseFloat(getComputedStyle(tile, "::before").borderTopWidth);
  return [...document.querySelectorAll(".strip .tile")].filter((it) => ringWidth(it) >= 2).length;
}

function isStatusScrolledToItsEnd() {
  const { scrollTop, clientHeight, scrollHeight } = document.querySelector("#status");
  return scrollTop > 0 && scrollTop + clientHeight >= scrollHeight - 1;
}

// Says what each frame of the next splice shows in the bubble, once that splice has ended.
function watchBubble() {
  const seen = new Set();
  requestAnimationFrame(function look() {
    const rows = document.querySelector(".bubble .spliced");
    if (!rows && seen.size > 0) return (window.seenInBubble = [...seen].sort());
    const lit = rows?.querySelectorAll(".sounding") ?? [];
    if (lit.length > 1) seen.add("several lit");
    if (lit.length === 1) {
      const [tile, frame] = [lit[0], rows].map((it) => it.getBoundingClientRect());
      const shows = tile.top > frame.top - 1 && tile.bottom < frame.bottom + 1;
      seen.add(!shows ? "out of view" : rows.scrollTop > 0 ? "later row" : "first row");
    }

    requestAnimationFrame(look);
  });
}

await withTab({}, async (tab) => {
  await tab.visit(prepare, readFileSync("site/src/first_edition_save.json", "utf8"));

  // The bench has twelve copies of one piece.
  await tab.run(watchBubble);
  await tab.click("Squawk it");
  const seen = await waitFor("the splice to end", () => tab.run(() => window.seenInBubble));
  assert.deepEqual(seen, ["first row", "later row"]);

  // Two clicks cut one sound, which is played while the mouse is still on it.
  for (const sound of ["eye", "v"]) {
    await tab.run(() => delete window.hoveredColors);
    await tab.click(sound);
    await tab.click(sound);
    const colors = await waitFor("the tile to sound", () => tab.run(() => window.hoveredColors));
    assert(contrast(colors) >= 4.5, `a sounding "${sound}" can't be read under the mouse`);
  }

  // The Crackers has ch in "lunch" and "touched".
  assert.equal(await tab.run(countRingedTiles), 0);
  await tab.click("chchin");
  await waitFor("two rings", async () => (await tab.run(countRingedTiles)) === 2);

  for (let hint = 0; hint < 20; hint++) await tab.click("Hint");
  await waitFor("the newest hint to show", () => tab.run(isStatusScrolledToItsEnd));

  await tab.dragAcross(".bench hgroup p");
  assert.equal(await tab.run(() => getSelection().toString()), "A statement. Make it say");
});
