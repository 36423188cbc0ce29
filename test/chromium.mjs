// Plays the built site in a real Chromium, for what a page test can't arrange. The scripts beside
// this one use it, and `stet test --scripts` runs them.
import { spawn } from "node:child_process";
import { EventEmitter, once } from "node:events";
import { mkdtemp, readFile, rm } from "node:fs/promises";
import { createServer } from "node:http";
import { tmpdir } from "node:os";
import { extname, join } from "node:path";
import { setTimeout as sleep } from "node:timers/promises";

const patience = 90_000;
const types = { ".html": "text/html", ".js": "text/javascript", ".css": "text/css" };

// A key is what it types, its place on the keyboard, and its old numeric code.
export const enter = { key: "Enter", code: "Enter", windowsVirtualKeyCode: 13, text: "\r" };
export const escape = { key: "Escape", code: "Escape", windowsVirtualKeyCode: 27 };
export const up = { key: "ArrowUp", code: "ArrowUp", windowsVirtualKeyCode: 38 };
export const letter = (key, code = `Key${key.toUpperCase()}`) => ({ key, code, text: key });

// Opens the menu in a new browser, and closes that when `play` is over. The page runs `before`
// ahead of its own script.
export async function withPage({ flags = [], before = "" }, play) {
  const server = createServer(serve).listen(0, "127.0.0.1");
  const profile = await mkdtemp(join(tmpdir(), "lake-bed-"));
  const browser = launch(profile, flags);
  try {
    const events = new EventEmitter();
    const call = connect(browser, events);
    const { targetId } = await call("Target.createTarget", { url: "about:blank" });
    const { sessionId } = await call("Target.attachToTarget", { targetId, flatten: true });
    const page = pageOf((method, params) => call(method, params, sessionId), events);
    await page.call("Page.enable");
    await page.call("Page.addScriptToEvaluateOnNewDocument", { source: before });
    await page.call("Page.navigate", { url: `http://127.0.0.1:${server.address().port}/` });
    await page.shows(".menu[open]");
    await play(page);
  } finally {
    process.kill(-browser.pid, "SIGKILL");
    await once(browser, "exit");
    server.close();
    await rm(profile, { recursive: true, maxRetries: 10 });
  }
}

async function serve(request, response) {
  const { pathname } = new URL(request.url, "http://127.0.0.1");
  const file = join(process.env.SITE, pathname === "/" ? "index.html" : pathname);
  const body = await readFile(file).catch(() => null);
  response.writeHead(body ? 200 : 404, { "content-type": types[extname(file)] ?? "" }).end(body);
}

function launch(profile, flags) {
  const program = process.env.CHROME ?? process.env.CHROME_PATH ?? "chromium";
  // Chromium's sandbox refuses to start as root.
  const sandbox = process.getuid() === 0 ? ["--no-sandbox"] : [];
  const basics = ["--headless", "--remote-debugging-pipe", `--user-data-dir=${profile}`];
  const stdio = ["ignore", "ignore", "ignore", "pipe", "pipe"];
  return spawn(program, [...basics, ...sandbox, ...flags], { stdio, detached: true });
}

// Returns a function that makes one call of the DevTools protocol. Its other news goes to `events`.
function connect(browser, events) {
  const waiting = new Map();
  let unread = "";
  browser.stdio[4].setEncoding("utf8").on("data", text => {
    const messages = (unread + text).split("\0");
    unread = messages.pop();
    for (const message of messages.map(JSON.parse)) {
      if (message.method) events.emit(message.method, message.params);
      else waiting.get(message.id)?.(message);
    }
  });

  return async (method, params, sessionId) => {
    const id = waiting.size + 1;
    const answered = new Promise(resolve => waiting.set(id, resolve));
    browser.stdio[3].write(JSON.stringify({ id, method, params, sessionId }) + "\0");
    const late = sleep(patience, { error: { message: "no answer" } }, { ref: false });
    const { result, error } = await Promise.race([answered, late]);
    if (error) throw new Error(`${method}: ${error.message}`);
    return result;
  };
}

function pageOf(call, events) {
  // Calls a function in the page.
  async function run(code, ...values) {
    const expression = `(${code})(...${JSON.stringify(values)})`;
    const reply = await call("Runtime.evaluate", { expression, returnByValue: true });
    if (reply.exceptionDetails) throw new Error(reply.result.description);
    return reply.result.value;
  }

  async function until(what, code, ...values) {
    for (const start = Date.now(); !(await run(code, ...values)); await sleep(200)) {
      if (Date.now() - start > patience) throw new Error(`gave up waiting until ${what}`);
    }
  }

  async function next(event) {
    const [details] = await once(events, event, { signal: AbortSignal.timeout(patience) });
    return details;
  }

  const shows = target => until(`${target} shows`, it => !!document.querySelector(it), target);
  const keyDown = key => call("Input.dispatchKeyEvent", { type: "keyDown", ...key });
  const keyUp = key => call("Input.dispatchKeyEvent", { type: "keyUp", ...key });
  const press = key => keyDown(key).then(() => keyUp(key));
  const screen = { deviceScaleFactor: 1, mobile: false };
  const resize = (width, height) =>
    call("Emulation.setDeviceMetricsOverride", { width, height, ...screen });
  return { call, run, until, next, shows, keyDown, keyUp, press, resize };
}
