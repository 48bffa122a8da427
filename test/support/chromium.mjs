// Serves the built site on the loopback address, and drives one tab of a headless Chromium.
import { spawn } from "node:child_process";
import { once } from "node:events";
import { existsSync } from "node:fs";
import { mkdtemp, readFile, rm } from "node:fs/promises";
import { createServer } from "node:http";
import { tmpdir } from "node:os";
import { delimiter, extname, join } from "node:path";
import { setTimeout as sleep } from "node:timers/promises";

const stepLimitMs = 45_000;
const sessionLimitMs = 180_000;
const contentTypes = {
  ".css": "text/css",
  ".html": "text/html",
  ".js": "text/javascript",
  ".mjs": "text/javascript",
  ".svg": "image/svg+xml",
};

// Returns the first truthy answer, or fails with what it was waiting for.
export async function waitFor(what, ask) {
  for (const deadline = Date.now() + stepLimitMs; Date.now() < deadline; await sleep(50)) {
    const answer = await ask();
    if (answer) return answer;
  }
  throw new Error(`gave up waiting for ${what}`);
}

// `extraFiles` are served beside the site's own, by path.
export async function withTab(extraFiles, use) {
  const program = findChromium();
  const folder = await mkdtemp(join(tmpdir(), "parrot-"));
  const server = await serve(extraFiles);
  const browser = launch(program, folder);
  const closed = once(browser, "close");
  const send = connect(browser, closed);
  try {
    await use(await openTab(send, `http://127.0.0.1:${server.address().port}`, folder));
  } finally {
    await send("Browser.close").catch(() => {}); // It may close before it answers.
    await closed;
    server.close();
    await rm(folder, { recursive: true, maxRetries: 5 });
  }
}

function findChromium() {
  const names = ["chrome-headless-shell", "chromium", "chromium-browser", "google-chrome"];
  const onPath = process.env.PATH.split(delimiter).flatMap((dir) => names.map((n) => join(dir, n)));
  const program = process.env.CHROME || process.env.CHROME_PATH || onPath.find(existsSync);
  if (!program) throw new Error("Chromium isn't on PATH, and CHROME_PATH isn't set");
  return program;
}

async function serve(extraFiles) {
  const server = createServer(async (request, response) => {
    const path = new URL(request.url, "http://127.0.0.1").pathname.replace(/\/$/, "/index.html");
    const file = join(process.env.SITE, path);
    if (!(path in extraFiles) && !existsSync(file)) return response.writeHead(404).end();
    response.setHeader("content-type", contentTypes[extname(path)] ?? "application/octet-stream");
    response.end(extraFiles[path] ?? (await readFile(file)));
  });
  await once(server.listen(Number(process.env.PORT ?? 0), "127.0.0.1"), "listening");
  return server;
}

function launch(program, folder) {
  const flags = [
    "--headless",
    "--remote-debugging-pipe",
    "--disable-background-networking",
    "--autoplay-policy=document-user-activation-required",
    "--mute-audio",
    `--user-data-dir=${join(folder, "profile")}`,
  ];

  // The page tests go by the same setting.
  if (process.env.STET_NO_BROWSER_SANDBOX === "1") flags.push("--no-sandbox");
  const stdio = ["ignore", "ignore", "ignore", "pipe", "pipe"];
  return spawn(program, flags, { stdio, timeout: sessionLimitMs, killSignal: "SIGKILL" });
}

// The DevTools protocol, in which each message is JSON and ends with a zero byte.
function connect(browser, closed) {
  const [commands, replies] = browser.stdio.slice(3);
  const waiting = new Map();
  const gone = closed.then(() => ({ error: { message: "Chromium has closed" } }));
  let unread = "";
  commands.on("error", () => {}); // The command that was being sent fails, by `gone`.
  replies.setEncoding("utf8").on("data", (text) => {
    const messages = (unread + text).split("\0");
    unread = messages.pop();
    for (const reply of messages.map((json) => JSON.parse(json))) waiting.get(reply.id)?.(reply);
  });

  return async (method, params = {}, sessionId) => {
    const id = waiting.size + 1;
    const reply = new Promise((resolve) => waiting.set(id, resolve));
    commands.write(JSON.stringify({ id, method, params, sessionId }) + "\0");
    const { result, error } = await Promise.race([reply, gone]);
    if (error) throw new Error(`${method}: ${error.message}`);
    return result;
  };
}

async function openTab(sendToBrowser, origin, downloadPath) {
  await sendToBrowser("Browser.setDownloadBehavior", { behavior: "allow", downloadPath });
  const { targetId } = await sendToBrowser("Target.createTarget", { url: "about:blank" });
  const { sessionId } = await sendToBrowser("Target.attachToTarget", { targetId, flatten: true });
  const send = (method, params) => sendToBrowser(method, params, sessionId);
  const callOf = (code, args) => `(${code})(...${JSON.stringify(args)})`;

  // Calls a function in the page, where it can use only its arguments.
  async function run(code, ...args) {
    const call = { expression: callOf(code, args), awaitPromise: true, returnByValue: true };
    const { result, exceptionDetails } = await send("Runtime.evaluate", call);
    if (exceptionDetails) throw new Error(result.description);
    return result.value;
  }

  // Loads the site, and calls `prepare` there before any of the site's own code.
  async function visit(prepare, ...args) {
    const window = { width: 1280, height: 800, deviceScaleFactor: 1, mobile: false };
    await send("Emulation.setDeviceMetricsOverride", window);
    await send("Page.enable");
    await send("Page.addScriptToEvaluateOnNewDocument", { source: callOf(prepare, args) });
    await send("Page.navigate", { url: origin });
  }

  // A real click of the mouse, which is what lets a page make a sound.
  async function click(label) {
    const point = await waitFor(`the button "${label}"`, () => run(middleOfButton, label));
    for (const type of ["mousePressed", "mouseReleased"]) {
      await send("Input.dispatchMouseEvent", { type, ...point, button: "left", clickCount: 1 });
    }
  }

  // Drags the mouse along the middle of an element, from one edge to the other.
  async function dragAcross(selector) {
    const { left, right, y } = await run(middleLineOf, selector);
    for (const [type, x] of [["mousePressed", left], ["mouseMoved", right], ["mouseReleased", right]]) {
      await send("Input.dispatchMouseEvent", { type, x, y, button: "left", clickCount: 1 });
    }
  }

  async function downloaded(name) {
    const file = join(downloadPath, name);
    await waitFor(name, async () => existsSync(file) && (await readFile(file)).length > 0);
    return readFile(file);
  }

  return { run, visit, click, dragAcross, downloaded };
}

function middleOfButton(label) {
  const buttons = [...document.querySelectorAll("button:enabled")];
  const button = buttons.find((it) => (it.ariaLabel ?? it.textContent) === label);
  if (!button) return null;
  button.scrollIntoView({ block: "end", behavior: "instant" });
  const { x, y, width, height } = button.getBoundingClientRect();
  return { x: x + width / 2, y: y + height / 2 };
}

function middleLineOf(selector) {
  const { left, right, y, height } = document.querySelector(selector).getBoundingClientRect();
  return { left: left + 1, right: right - 1, y: y + height / 2 };
}
