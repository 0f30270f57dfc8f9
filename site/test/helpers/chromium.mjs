// Starts Chromium, opens its tabs, and ends it.
import { spawn, spawnSync } from "node:child_process";
import { once } from "node:events";
import { mkdtempSync } from "node:fs";
import { rm } from "node:fs/promises";
import { tmpdir } from "node:os";
import { join } from "node:path";
import { Tab } from "./tab.mjs";

const chromium = process.env.CHROME_PATH || "chromium";
if (spawnSync(chromium, ["--version"]).status !== 0) {
  console.error(`This needs Chromium, on the PATH or at CHROME_PATH, and couldn't run ${chromium}.`);
  process.exit(2);
}

// It keeps what's saved from one start to the next.
export class Browser {
  #profile;
  #child;
  #closed;
  #replies = new Map();
  #lastId = 0;

  // Gives a blank tab, and starts the browser if it isn't running.
  async newTab() {
    if (!this.#child) this.#start();
    const { targetId } = await this.#send("Target.createTarget", { url: "about:blank" });
    const { sessionId } = await this.#send("Target.attachToTarget", { targetId, flatten: true });
    const tab = new Tab((method, params) => this.#send(method, params, sessionId));
    await tab.send("Page.enable");
    await tab.resize(1366, 800);
    return tab;
  }

  async quit() {
    this.#send("Browser.close").catch(() => {});
    await this.#closed;
  }

  // Ends all its processes at once, with no chance to save.
  async kill() {
    if (this.#child) process.kill(-this.#child.pid, "SIGKILL");
    await this.#closed;
  }

  // Ends it for good, and deletes what it saved.
  async discard() {
    await this.kill();
    if (this.#profile) await rm(this.#profile, { recursive: true, force: true, maxRetries: 10 });
  }

  #start() {
    this.#profile ??= mkdtempSync(join(tmpdir(), "crab-"));
    this.#child = spawn(
      chromium,
      [
        "--headless",
        "--remote-debugging-pipe",
        "--disable-background-networking",
        `--user-data-dir=${this.#profile}`,
        // Chromium can't have its own sandbox as root, and here it opens nothing but this site.
        ...(process.getuid?.() === 0 ? ["--no-sandbox"] : []),
      ],
      { stdio: ["ignore", "ignore", "ignore", "pipe", "pipe"], detached: true, timeout: 400_000 },
    );
    this.#closed = once(this.#child, "close").then(() => {
      this.#child = undefined;
      for (const reply of this.#replies.values()) reply.reject(new Error("Chromium has ended"));
      this.#replies.clear();
    });

    let unread = "";
    this.#child.stdio[4].setEncoding("utf8").on("data", text => {
      // A recording comes in hundreds of pieces, so only the newest is searched for a message's end.
      const messages = text.split("\0");
      messages[0] = unread + messages[0];
      unread = messages.pop();
      for (const { id, result, error } of messages.map(it => JSON.parse(it))) {
        if (error) this.#replies.get(id)?.reject(new Error(error.message));
        else this.#replies.get(id)?.resolve(result);
        this.#replies.delete(id);
      }
    });
  }

  #send(method, params = {}, sessionId) {
    const reply = Promise.withResolvers();
    this.#replies.set(++this.#lastId, reply);
    this.#child.stdio[3].write(`${JSON.stringify({ id: this.#lastId, method, params, sessionId })}\0`);
    return reply.promise;
  }
}
