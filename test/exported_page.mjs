#!/usr/bin/env node
// Exports the sample from the built site, and visits that file as different browsers.
import assert from "node:assert/strict";
import { withTab } from "./support/browser.mjs";

const windows = "Windows NT 10.0; Win64; x64";
const mac = "Macintosh; Intel Mac OS X 10_15_7";
const linux = "X11; Linux x86_64";
const whichSystem = "Which system are you on?";
const whichProcessor = "Which processor does it have?";
const nothing = "There's no recommended download for this machine.";

// Only browsers built on Chromium give `hints` about the real processor.
const visitors = [
  { agent: windows, hints: ["x86", "64"], sees: "inkstone-2.10.0-windows-x64.exe" },
  { agent: windows, hints: ["arm", "64"], sees: "inkstone-2.10.0-windows-arm64.exe" },
  { agent: windows, hints: ["x86", "32"], sees: "inkstone-2.9.0-windows-x86.exe" },
  { agent: windows, hints: ["arm", "32"], sees: whichProcessor },
  { agent: windows, sees: whichProcessor },
  { agent: mac, hints: ["arm", "64"], sees: "inkstone-2.10.0-macos-arm64.dmg" },
  { agent: mac, sees: whichProcessor },
  { agent: mac, touch: true, sees: nothing },
  { agent: linux, hints: ["arm", "64"], sees: "inkstone-2.10.0-linux-aarch64.AppImage" },
  { agent: linux, hints: ["x86", "64"], touch: true, sees: whichSystem },
  { agent: "X11; Linux loongarch64", sees: "inkstone_2.10.0_loong64.deb" },
  { agent: "X11; Linux sw_64", hints: ["x86", "64"], sees: whichProcessor },
  { agent: "Linux; Android 10; K", touch: true, sees: "inkstone-2.10.0-android-universal.apk" },
  { agent: "Phone; OpenHarmony 5.0; Android 10", touch: true, sees: nothing },
  { agent: "iPhone; CPU iPhone OS 18_0 like Mac OS X", touch: true, sees: nothing },
  { agent: "X11; CrOS x86_64 14541.0.0", hints: ["x86", "64"], sees: whichSystem },
];

function poseAs({ agent, hints, touch }) {
  const getHighEntropyValues = async () => ({ architecture: hints[0], bitness: hints[1] });
  Object.defineProperties(navigator, {
    userAgent: { value: `Mozilla/5.0 (${agent})` },
    userAgentData: { value: hints && { getHighEntropyValues } },
    maxTouchPoints: { value: touch ? 5 : 0 },
  });
}

await withTab(async (tab) => {
  async function visitAs(visitor) {
    const source = `(${poseAs})(${JSON.stringify(visitor)})`;
    const script = await tab.send("Page.addScriptToEvaluateOnNewDocument", { source });
    await tab.visit("/downloads/index.html");
    await tab.send("Page.removeScriptToEvaluateOnNewDocument", script);
  }
  const card = () => tab.texts(".dl-chosen .dl-name, .dl-question");
  const pageText = () => tab.run(() => document.querySelector(".dl-sheet").innerText);

  await tab.send("Page.enable");
  await tab.visit("/index.html");
  const previewed = await pageText();
  await tab.exportPage();
  await visitAs(visitors[0]);
  assert.equal(await pageText(), previewed);

  for (const visitor of visitors) {
    await visitAs(visitor);
    assert.deepEqual(await card(), [visitor.sees], JSON.stringify(visitor));
  }

  // The last of them wasn't recognized, and answers the page's questions.
  await tab.click("macOS");
  assert.deepEqual(await card(), [whichProcessor]);
  await tab.click("Intel");
  assert.deepEqual(await card(), ["inkstone-2.10.0-macos-x64.dmg"]);
  assert.equal((await tab.texts("h2"))[0], "Getting started on macOS");
});
