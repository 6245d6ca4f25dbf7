// Drives the built page in a real Chromium, for what a page test can't do to a browser.
import { spawn } from "node:child_process";
import { once } from "node:events";
import { mkdtempSync, readFileSync, rmSync } from "node:fs";
import { createServer } from "node:http";
import { tmpdir } from "node:os";
import { extname, join } from "node:path";
import { setTimeout as sleep } from "node:timers/promises";

export { sleep };

const types = { ".html": "text/html", ".js": "text/javascript", ".css": "text/css" };
const profile = mkdtempSync(join(tmpdir(), "seed-wings-"));
let running;

const server = createServer((request, response) => {
  const file = request.url === "/" ? "index.html" : request.url;
  try {
    const body = readFileSync(join(process.env.SITE, file));
    response.writeHead(200, { "content-type": types[extname(file)] ?? "text/plain" }).end(body);
  } catch {
    response.writeHead(404).end();
  }
});

await once(server.listen(0, "127.0.0.1").unref(), "listening");

setTimeout(() => { throw new Error("the script ran out of time"); }, 300_000).unref();

process.on("exit", () => {
  if (running) process.kill(-running.pid, "SIGKILL");
  rmSync(profile, { recursive: true, force: true, maxRetries: 10 });
});

// Each launch in a script has the same profile, and so finds what the last one left on disk.
export function launch(flags = []) {
  const child = spawn(
    process.env.CHROME_PATH || process.env.CHROME || "chromium",
    ["--headless", "--no-sandbox", "--remote-debugging-pipe", `--user-data-dir=${profile}`, ...flags],
    { detached: true, stdio: ["ignore", "ignore", "ignore", "pipe", "pipe"] },
  );

  running = child;
  const waiting = new Map();
  let sent = 0, unread = "";
  child.stdio[4].setEncoding("utf8").on("data", (text) => {
    const messages = (unread + text).split("\0");
    unread = messages.pop();
    for (const message of messages.map((it) => JSON.parse(it))) waiting.get(message.id)?.(message);
  });

  async function send(method, params = {}, sessionId) {
    const id = ++sent;
    child.stdio[3].write(JSON.stringify({ id, method, params, sessionId }) + "\0");
    const reply = await new Promise((resolve) => waiting.set(id, resolve));
    if (reply.error) throw new Error(`${method}: ${reply.error.message}`);
    return reply.result;
  }

  async function end(stop) {
    const ended = once(child, "exit");
    stop();
    await ended;
    running = undefined;
  }

  return {
    send,
    open: () => openTab(send),
    kill: () => end(() => process.kill(-child.pid, "SIGKILL")),
    quit: () => end(() => send("Browser.close")),
  };
}

// The tab is 1366 by 800, and asks for less motion, which leaves out the opening toss.
async function openTab(sendToBrowser) {
  const { targetId } = await sendToBrowser("Target.createTarget", { url: "about:blank" });
  const { sessionId } = await sendToBrowser("Target.attachToTarget", { targetId, flatten: true });
  const send = (method, params) => sendToBrowser(method, params, sessionId);

  // Calls a function in the page.
  async function run(code, ...values) {
    const { result, exceptionDetails } = await send("Runtime.evaluate", {
      expression: `(${code})(...${JSON.stringify(values)})`,
      awaitPromise: true,
      returnByValue: true,
    });

    if (exceptionDetails) throw new Error(result.description);
    return result.value;
  }

  const texts = (selector) =>
    run((it) => [...document.querySelectorAll(it)].map((found) => found.textContent), selector);

  async function click(...labels) {
    for (const label of labels) {
      await run((it) => {
        const nameOf = (button) => button.ariaLabel ?? button.textContent;
        [...document.querySelectorAll("button")].find((button) => nameOf(button) === it).click();
        return new Promise(requestAnimationFrame);
      }, label);
    }
  }

  const screen = { width: 1366, height: 800, deviceScaleFactor: 1, mobile: false };
  await send("Emulation.setDeviceMetricsOverride", screen);
  await send("Emulation.setEmulatedMedia", {
    features: [{ name: "prefers-reduced-motion", value: "reduce" }],
  });

  await send("Page.navigate", { url: `http://127.0.0.1:${server.address().port}/` });
  await expectSoon(() => texts("h1"), ["Spinning Seed Wings"]);
  return { send, run, texts, click };
}

// The wait is long, since the machine may be busy with other tests.
export async function expectSoon(read, expected) {
  const deadline = Date.now() + 40_000;
  for (;;) {
    const [found, wanted] = [JSON.stringify(await read()), JSON.stringify(expected)];
    if (found === wanted) return;
    if (Date.now() > deadline) throw new Error(`expected ${wanted}, and found ${found}`);
    await sleep(100);
  }
}
