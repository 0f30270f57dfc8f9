#!/usr/bin/env node
// Listens to the built site in Chromium, which is the only test of the Web Audio in speaker.stet.
// It serves the site with rig.js put before it, and a file of checks after it to log its results.
import { spawn } from "node:child_process";
import { once } from "node:events";
import { mkdtemp, readFile, rm } from "node:fs/promises";
import { createServer } from "node:http";
import { tmpdir } from "node:os";
import { extname, join } from "node:path";
import { createInterface } from "node:readline";

const suites = process.argv.length > 2 ? process.argv.slice(2) : ["/checks.js", "/notes.js"];
const ownFiles = ["/rig.js", "/ear.js", ...suites];
const timeLimit = 300_000;
const types = { ".html": "text/html", ".js": "text/javascript", ".css": "text/css" };

async function contents(path, suite) {
  if (ownFiles.includes(path)) return readFile(join(import.meta.dirname, path));
  const file = await readFile(join(process.env.SITE, path));
  if (path !== "/index.html") return file;
  return String(file)
    .replace("<script", `<script src="/rig.js"></script><script`)
    .replace("</head>", `<script type="module" src="${suite}"></script></head>`);
}

const server = createServer(async (request, response) => {
  const { pathname, searchParams } = new URL(request.url, "http://localhost");
  const path = pathname === "/" ? "/index.html" : pathname;
  const body = await contents(path, suites[searchParams.get("suite")]).catch(() => null);
  response.writeHead(body ? 200 : 404, { "content-type": types[extname(path)] ?? "text/plain" });
  response.end(body);
});
await once(server.listen(0, "127.0.0.1"), "listening");

// Each suite gets a browser of its own, so it starts with nothing saved.
async function run(suite) {
  const profile = await mkdtemp(join(tmpdir(), "crab-"));
  const browser = spawn(
    process.env.CHROME_PATH || "chromium",
    [
      "--headless",
      "--enable-logging=stderr",
      "--disable-background-networking",
      `--user-data-dir=${profile}`,
      // Chromium can't have its own sandbox as root, and here it opens nothing but this site.
      ...(process.getuid?.() === 0 ? ["--no-sandbox"] : []),
      `http://127.0.0.1:${server.address().port}/?suite=${suite}`,
    ],
    { stdio: ["ignore", "ignore", "pipe"], timeout: timeLimit },
  );

  const report = Promise.withResolvers();
  createInterface(browser.stderr).on("line", line => {
    const [, logged] = line.match(/results: ([^"\s]+)/) ?? [];
    if (logged) report.resolve(JSON.parse(decodeURIComponent(logged)));
  });
  const closed = new Promise(resolve => browser.on("close", resolve));
  browser.on("error", report.reject);
  closed.then(() => report.reject(new Error("Chromium ended, or ran out of time, with no report")));

  try {
    return await report.promise;
  } finally {
    browser.kill();
    await closed;
    await rm(profile, { recursive: true, force: true, maxRetries: 10 });
  }
}

try {
  for (const suite of suites.keys()) {
    for (const { title, failure } of await run(suite)) {
      console.log(failure ? `FAILED: ${title}\n  ${failure}` : `ok: ${title}`);
      if (failure) process.exitCode = 1;
    }
  }
} finally {
  server.close();
}
