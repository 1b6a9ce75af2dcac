#!/usr/bin/env node
// Exports the sample from the built site, and visits that file as different browsers.
import assert from "node:assert/strict";
import { withTab } from "./support/browser.mjs";

const windows = "Windows NT 10.0; Win64; x64";
const mac = "Macintosh; Intel Mac OS X 10_15_7";
const linux = "X11; Linux x86_64";
const whichSystem = "Which system are you on?";
const whichProcessor = "Which processor does it have?";
const nothing = "There's no recommended download for this machine.";

// Only browsers built on Chromium give `hints` about the real processor, and they may refuse to.
const [x64, x86, arm64, arm32] = [["x86", "64"], ["x86", "32"], ["arm", "64"], ["arm", "32"]];
const android = "Linux; Android 10; K";
const apk = "inkstone-2.10.0-android-universal.apk";
const armAppImage = "inkstone-2.10.0-linux-aarch64.AppImage";
const visitors = [
  { agent: windows, hints: x64, is: "windows_x64", sees: "inkstone-2.10.0-windows-x64.exe" },
  { agent: windows, hints: arm64, is: "windows_arm64", sees: "inkstone-2.10.0-windows-arm64.exe" },
  { agent: windows, hints: x86, is: "windows_x86", sees: "inkstone-2.9.0-windows-x86.exe" },
  { agent: windows, hints: arm32, is: "windows", sees: whichProcessor },
  { agent: windows, hints: "refused", is: "windows", sees: whichProcessor },
  { agent: windows, is: "windows", sees: whichProcessor },
  { agent: mac, hints: arm64, is: "macos_arm64", sees: "inkstone-2.10.0-macos-arm64.dmg" },
  { agent: mac, hints: x64, is: "macos_x64", sees: "inkstone-2.10.0-macos-x64.dmg" },
  { agent: mac, is: "macos", sees: whichProcessor },
  { agent: mac, touch: true, is: "ios", sees: nothing },
  { agent: linux, hints: x64, is: "linux_x64", sees: "inkstone-2.10.0-linux-x86_64.AppImage" },
  { agent: linux, hints: arm64, is: "linux_arm64", sees: armAppImage },
  { agent: linux, hints: x86, is: "linux_x86", sees: nothing },
  { agent: linux, hints: arm32, is: "linux_arm32", sees: nothing },
  { agent: linux, hints: x64, touch: true, is: "unknown", sees: whichSystem },
  { agent: linux, is: "linux", sees: whichProcessor },
  { agent: "X11; Linux aarch64", is: "linux_arm64", sees: armAppImage },
  { agent: "X11; Linux loongarch64", is: "linux_loong64", sees: "inkstone_2.10.0_loong64.deb" },
  { agent: "X11; Linux riscv64", hints: x64, is: "linux_riscv64", sees: nothing },
  { agent: "X11; Linux sw_64", hints: x64, is: "linux", sees: whichProcessor },
  { agent: "X11; Linux mips64", hints: x64, is: "linux", sees: whichProcessor },
  { agent: "X11; Linux ppc64le", hints: x64, is: "linux", sees: whichProcessor },
  { agent: android, touch: true, is: "android", sees: apk },
  { agent: android, hints: arm64, touch: true, is: "android_arm64", sees: apk },
  { agent: android, hints: arm32, touch: true, is: "android_arm32", sees: apk },
  { agent: "Phone; OpenHarmony 5.0; Android 10", touch: true, is: "harmony", sees: nothing },
  { agent: "iPhone; CPU iPhone OS 18_0 like Mac OS X", touch: true, is: "ios", sees: nothing },
  { agent: `${windows}; Xbox; Xbox One`, hints: x64, is: "unknown", sees: whichSystem },
  { agent: "Windows Phone 10.0; Android 6.0.1", touch: true, is: "unknown", sees: whichSystem },
  { agent: "X11; FreeBSD amd64; Linux x86_64", hints: x64, is: "unknown", sees: whichSystem },
  { agent: "X11; CrOS x86_64 14541.0.0", hints: x64, is: "unknown", sees: whichSystem },
];

function poseAs({ agent, hints, touch }) {
  const getHighEntropyValues = async () => {
    if (hints === "refused") throw Error("Not allowed");
    if (hints !== "late") return { architecture: hints[0], bitness: hints[1] };
    return new Promise((resolve) => (window.giveHints = resolve));
  };
  Object.defineProperties(navigator, {
    userAgent: { value: `Mozilla/5.0 (${agent})` },
    userAgentData: { value: hints && { getHighEntropyValues } },
    maxTouchPoints: { value: touch ? 5 : 0 },
  });
}

await withTab(async (tab) => {
  async function visitAs(visitor) {
    const source = `(${poseAs})(${JSON.stringify(visitor)})`;
    const script = await tab.send("Page.addScriptToEvaluateOnNewDocument", { source });
    await tab.visit("/downloads/index.html");
    await tab.send("Page.removeScriptToEvaluateOnNewDocument", script);
  }
  const card = () => tab.texts(".dl-chosen .dl-name, .dl-question");
  const machines = () => tab.run(() => [...new Set([...document.querySelectorAll("[data-for]")]
    .filter((part) => part.checkVisibility())
    .map((part) => part.dataset.for))]);
  const pageText = () => tab.run(() => document.querySelector(".dl-sheet").innerText);

  await tab.send("Page.enable");
  await tab.visit("/index.html");
  const previewed = await pageText();
  await tab.exportPage();
  await visitAs(visitors[0]);
  assert.equal(await pageText(), previewed);

  for (const visitor of visitors) {
    await visitAs(visitor);
    assert.deepEqual(await card(), [visitor.sees], JSON.stringify(visitor));
    assert.deepEqual(await machines(), [visitor.is], JSON.stringify(visitor));
  }

  // The last of them wasn't recognized, and answers the page's questions.
  await tab.click("macOS");
  assert.deepEqual(await card(), [whichProcessor]);
  await tab.click("Intel");
  assert.deepEqual(await card(), ["inkstone-2.10.0-macos-x64.dmg"]);
  assert.equal((await tab.texts("h2"))[0], "Getting started on macOS");

  // Hints that come after the visitor has answered don't overrule them.
  await visitAs({ agent: mac, hints: "late" });
  await tab.click("Intel");
  await tab.run(() => window.giveHints({ architecture: "arm", bitness: "64" }));
  assert.deepEqual(await machines(), ["macos_x64"]);

  // With the folds open, each link comes into sight after a press on one of the visible choices.
  const [linkCount, unseen] = await tab.run(() => {
    const visible = (selector) =>
      [...document.querySelectorAll(selector)].filter((element) => element.checkVisibility());
    const unseen = new Set([...document.links].map((link) => link.href));
    const linkCount = unseen.size;
    for (const summary of visible("summary")) summary.click();
    for (const choice of visible(".dl-chooser [data-choose]")) {
      choice.click();
      for (const link of visible("a")) unseen.delete(link.href);
    }
    return [linkCount, [...unseen]];
  });
  assert.deepEqual([linkCount, unseen], [40, []]);
});
