// Drives the built site in Chromium on a real clock, for what a page test can't do, such as a crash.
import { spawn } from "node:child_process";
import { once } from "node:events";
import { mkdtemp, readFile, rm } from "node:fs/promises";
import { createServer } from "node:http";
import { tmpdir } from "node:os";
import { extname, join } from "node:path";
import { setTimeout as sleep } from "node:timers/promises";
import { isDeepStrictEqual } from "node:util";

export { sleep };

const types = { ".html": "text/html", ".js": "text/javascript", ".css": "text/css" };

const server = createServer(async (request, response) => {
  const { pathname } = new URL(request.url, "http://localhost");
  const path = pathname === "/" ? "/index.html" : pathname;
  const body = await readFile(join(process.env.SITE, path)).catch(() => null);
  response.writeHead(body ? 200 : 404, { "content-type": types[extname(path)] ?? "text/plain" });
  response.end(body);
});
await once(server.listen(0, "127.0.0.1").unref(), "listening");

class Tab {
  constructor(send) {
    this.send = send;
  }

  // Runs a function in the page, and gives its answer.
  async run(action, ...args) {
    const { result, exceptionDetails } = await this.send("Runtime.evaluate", {
      expression: `(${action})(...${JSON.stringify(args)})`,
      awaitPromise: true,
      returnByValue: true,
    });
    if (exceptionDetails) throw new Error(result.description);
    return result.value;
  }

  // Has a function run before each page that's loaded from now on.
  prepare(action, ...args) {
    const source = `(${action})(...${JSON.stringify(args)})`;
    return this.send("Page.addScriptToEvaluateOnNewDocument", { source });
  }

  async until(condition, ...args) {
    for (const end = Date.now() + 60_000; Date.now() < end; await sleep(10)) {
      if (await this.run(condition, ...args)) return;
    }
    throw new Error(`this never came true: ${condition} ${args}`);
  }

  async visit(address) {
    await this.send("Page.navigate", { url: `http://127.0.0.1:${server.address().port}${address}` });
    await this.until(() => document.querySelector("main") !== null);
  }

  // Clicks an element with the mouse as soon as it's drawn.
  async click(selector) {
    await this.until(selector => document.querySelector(selector) !== null, selector);
    const point = await this.run(selector => {
      const box = document.querySelector(selector).getBoundingClientRect();
      return { x: box.x + box.width / 2, y: box.y + box.height / 2 };
    }, selector);
    for (const type of ["mousePressed", "mouseReleased"]) {
      await this.send("Input.dispatchMouseEvent", { type, ...point, button: "left", clickCount: 1 });
    }
  }

  resize(width, height) {
    return this.send("Emulation.setDeviceMetricsOverride", { width, height, deviceScaleFactor: 1, mobile: width < 500 });
  }

  texts(selector) {
    return this.run(selector => [...document.querySelectorAll(selector)].map(it => it.textContent), selector);
  }
}

// It keeps what's saved from one start to the next.
class Browser {
  #child;
  #closed;
  #replies = new Map();
  #lastId = 0;

  constructor(profile) {
    this.profile = profile;
  }

  // Gives a blank tab, and starts the browser if it isn't running.
  async newTab() {
    if (!this.#child) this.#start();
    const { targetId } = await this.#send("Target.createTarget", { url: "about:blank" });
    const { sessionId } = await this.#send("Target.attachToTarget", { targetId, flatten: true });
    const tab = new Tab((method, params) => this.#send(method, params, sessionId));
    await tab.send("Page.enable");
    await tab.resize(1366, 800);
    return tab;
  }

  async quit() {
    this.#send("Browser.close").catch(() => {});
    await this.#closed;
  }

  // Ends all its processes at once, with no chance to save.
  async kill() {
    if (this.#child) process.kill(-this.#child.pid, "SIGKILL");
    await this.#closed;
  }

  #start() {
    this.#child = spawn(
      process.env.CHROME_PATH || "chromium",
      [
        "--headless",
        "--remote-debugging-pipe",
        "--disable-background-networking",
        `--user-data-dir=${this.profile}`,
        // Chromium can't have its own sandbox as root, and here it opens nothing but this site.
        ...(process.getuid?.() === 0 ? ["--no-sandbox"] : []),
      ],
      { stdio: ["ignore", "ignore", "ignore", "pipe", "pipe"], detached: true, timeout: 400_000 },
    );
    this.#closed = once(this.#child, "close").then(() => {
      this.#child = undefined;
      for (const reply of this.#replies.values()) reply.reject(new Error("Chromium has ended"));
      this.#replies.clear();
    });

    let unread = "";
    this.#child.stdio[4].setEncoding("utf8").on("data", text => {
      const messages = (unread + text).split("\0");
      unread = messages.pop();
      for (const { id, result, error } of messages.map(it => JSON.parse(it))) {
        if (error) this.#replies.get(id)?.reject(new Error(error.message));
        else this.#replies.get(id)?.resolve(result);
        this.#replies.delete(id);
      }
    });
  }

  #send(method, params = {}, sessionId) {
    const reply = Promise.withResolvers();
    this.#replies.set(++this.#lastId, reply);
    this.#child.stdio[3].write(`${JSON.stringify({ id: this.#lastId, method, params, sessionId })}\0`);
    return reply.promise;
  }
}

export function expectSame(found, wanted) {
  if (!isDeepStrictEqual(found, wanted)) {
    throw new Error(`it's ${JSON.stringify(found)}, and not ${JSON.stringify(wanted)}`);
  }
}

// Each check gets a browser of its own, so it starts with nothing saved.
export async function check(title, body) {
  const browser = new Browser(await mkdtemp(join(tmpdir(), "crab-")));
  try {
    await body(browser);
    console.log(`ok: ${title}`);
  } catch (error) {
    console.log(`FAILED: ${title}\n  ${error.message}`);
    process.exitCode = 1;
  } finally {
    await browser.kill();
    await rm(browser.profile, { recursive: true, force: true, maxRetries: 10 });
  }
}
