#!/usr/bin/env node
// Runs a listing the size of a long-lived project's through the built site, from paste to export.
import assert from "node:assert/strict";
import { withTab } from "./support/browser.mjs";

const builds = [
  "win-x64.zip", "win-x64.msi", "win-x86.zip", "win-arm64.zip", "darwin-x64.tar.gz",
  "darwin-arm64.tar.gz", "linux-x64.tar.xz", "linux-arm64.tar.xz", "linux-s390x.tar.xz",
  "aix-ppc64.tar.gz",
];
const releases = Array.from({ length: 500 }, (_, n) => `v${1 + Math.floor(n / 20)}.${n % 20}.0`);
const paths = releases
  .flatMap((release) => builds.map((build) => `${release}/tool-${release}-${build}`))
  .flatMap((file) => [file, `${file}.sha256`])
  .sort();

async function pasteAndExport(tab, lines) {
  async function timed(what, step) {
    const start = Date.now();
    await step();
    await tab.run(() => new Promise((resolve) => requestAnimationFrame(() => setTimeout(resolve))));
    console.log(`${what}: ${Date.now() - start} ms`);
  }
  const type = (selector, text, event = "input") => tab.run((selector, text, event) => {
    const field = document.querySelector(selector);
    field.value = text;
    field.dispatchEvent(new InputEvent(event, { bubbles: true }));
  }, selector, text, event);

  await tab.visit("/index.html");
  await timed("Pasting", () => type("textarea", lines.join("\n")));
  await timed("Suggesting", () => tab.click("Suggest patterns"));
  await timed("Switching the visitor", () => tab.click("macOS"));
  assert.deepEqual(await tab.texts(".dl-chosen .dl-name"), ["tool-v25.19.0-darwin-arm64.tar.gz"]);
  // This one matches every file of every release, so no card has a release to stop at.
  await tab.click("4Blocks");
  await tab.click("Tables only");
  await timed("Keeping all to the tables", () => type(".choices input", "tool"));
  assert.deepEqual(await tab.texts(".matches summary"), ["Matches 5,000 files"]);
  assert.deepEqual(await tab.texts(".dl-card a"), []);
  await timed("Keeping one line to the tables", () => type(".choices input", "v25"));
  assert.deepEqual(await tab.texts(".dl-chosen .dl-name"), ["tool-v24.19.0-darwin-arm64.tar.gz"]);
  await tab.click("5Details");
  await timed("Typing a title", () => type(".steps input", "Tool"));
  const rule = "[aria-label='Default release']";
  await timed("Holding the default", () => type(rule, "9.9.0", "change"));
  await timed("Choosing to follow a series", () => type(rule, "series", "change"));
  for (const [series, latest] of [["2", "2.19.0"], ["22", "22.19.0"], ["22.1", "22.1.0"]]) {
    await timed(`Following ${series}`, () => type("#series", series));
    assert.deepEqual(await tab.texts(".dl-chosen .dl-name"), [`tool-v${latest}-darwin-arm64.tar.gz`]);
  }
  await timed("Following the newest series", () => type("#series", "25"));
  await timed("Exporting", tab.exportPage);

  await tab.visit("/downloads/index.html");
  assert.deepEqual(await tab.texts(".dl-label"), releases.toReversed().slice(1).map((it) => it.slice(1)));
  const linked = await tab.run(() => [...new Set([...document.links].map((link) => link.pathname))]);
  assert.deepEqual(linked.sort(), paths.map((file) => `/inkstone/${file}`));
}

const folder = "/srv/mirror/tool";
for (const lines of [paths, [folder, ...paths.map((file) => `${folder}/${file}`)]]) {
  await withTab((tab) => pasteAndExport(tab, lines));
}
