// Serves the built site on the loopback address, and drives it in Chromium.
import { spawn, spawnSync } from "node:child_process";
import { once } from "node:events";
import fs from "node:fs";
import http from "node:http";
import os from "node:os";
import path from "node:path";
import { setTimeout as sleep } from "node:timers/promises";

const contentTypes = { ".html": "text/html", ".js": "text/javascript", ".css": "text/css" };

// Runs the steps with a tab. A file that it has downloaded is served under /downloads/.
export async function withTab(steps) {
  const program = [process.env.CHROME_PATH, process.env.CHROME, "chromium", "google-chrome"]
    .find((name) => name && spawnSync(name, ["--version"]).status === 0);
  if (!program) return fs.writeFileSync(process.env.SKIP_FILE, "Chromium isn't installed.");

  const folder = fs.mkdtempSync(path.join(os.tmpdir(), "builder-"));
  const server = await serve(folder);
  const flags = ["--headless", "--remote-debugging-pipe", "--disable-background-networking"];
  // Chromium can't start its own sandbox as root, and it only loads our files.
  if (process.getuid() === 0) flags.push("--no-sandbox");
  const browser = spawn(program, [...flags, `--user-data-dir=${folder}/profile`], {
    stdio: ["ignore", "ignore", "ignore", "pipe", "pipe"],
  });
  const [send, exit] = [connect(browser), once(browser, "exit")];
  try {
    const downloadPath = path.join(folder, "downloads");
    await send("Browser.setDownloadBehavior", { behavior: "allow", downloadPath });
    await steps(await openTab(send, `http://127.0.0.1:${server.address().port}`, downloadPath));
  } finally {
    send("Browser.close");
    await exit;
    server.close();
    fs.rmSync(folder, { recursive: true, force: true, maxRetries: 10 });
  }
}

async function serve(folder) {
  const server = http.createServer((request, response) => {
    const { pathname } = new URL(request.url, "http://127.0.0.1");
    const file = path.join(pathname.startsWith("/downloads/") ? folder : process.env.SITE, pathname);
    fs.readFile(file, (error, body) => {
      const type = contentTypes[path.extname(file)] ?? "text/plain";
      response.writeHead(error ? 404 : 200, { "content-type": type }).end(body);
    });
  });
  await once(server.listen(0, "127.0.0.1"), "listening");
  return server;
}

// Returns a function that sends a DevTools command, and resolves to its result.
function connect(browser) {
  const waiting = new Map();
  let [nextId, unread] = [1, ""];
  browser.stdio[4].setEncoding("utf8").on("data", (text) => {
    const messages = (unread + text).split("\0");
    unread = messages.pop();
    for (const reply of messages.map((json) => JSON.parse(json))) waiting.get(reply.id)?.(reply);
  });
  return (method, params = {}, sessionId) => new Promise((resolve, reject) => {
    const id = nextId++;
    waiting.set(id, ({ error, result }) => error ? reject(Error(error.message)) : resolve(result));
    browser.stdio[3].write(JSON.stringify({ id, method, params, sessionId }) + "\0");
  });
}

async function until(what, isDone) {
  for (let tries = 0; tries < 1200; tries++) {
    if (await isDone()) return;
    await sleep(50);
  }
  throw Error(`Gave up waiting for ${what}`);
}

async function openTab(sendToBrowser, origin, downloads) {
  const { targetId } = await sendToBrowser("Target.createTarget", { url: "about:blank" });
  const { sessionId } = await sendToBrowser("Target.attachToTarget", { targetId, flatten: true });
  const send = (method, params) => sendToBrowser(method, params, sessionId);
  let visits = 0;

  // Runs a function in the page.
  async function run(code, ...values) {
    const expression = `(${code})(...${JSON.stringify(values)})`;
    const options = { expression, awaitPromise: true, returnByValue: true, userGesture: true };
    const { result, exceptionDetails } = await send("Runtime.evaluate", options);
    if (exceptionDetails) throw Error(exceptionDetails.exception.description);
    return result.value;
  }

  async function visit(address) {
    const url = `${origin}${address}?visit=${++visits}`;
    await send("Page.navigate", { url });
    const isDrawn = (url) =>
      location.href === url && document.readyState === "complete" && !!document.querySelector("h1");
    await until(address, () => run(isDrawn, url));
  }

  const click = (label) => until(label, () => run((label) => {
    const button = [...document.querySelectorAll("button")].find((it) => it.textContent === label);
    button?.click();
    return !!button;
  }, label));

  // The text of each visible element that the selector finds.
  const texts = (selector) => run((selector) => [...document.querySelectorAll(selector)]
    .filter((element) => element.checkVisibility())
    .map((element) => element.textContent), selector);

  async function exportPage() {
    await click("Export");
    await click("Download index.html");
    const file = path.join(downloads, "index.html");
    await until("the download", () => fs.existsSync(file) && fs.statSync(file).size > 0);
  }

  return { send, run, visit, click, texts, exportPage };
}
