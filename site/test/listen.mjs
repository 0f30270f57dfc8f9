#!/usr/bin/env node
// Listens to the built site in Chromium, which is the only test of the Web Audio in speaker.stet.
// It serves the site with rig.js put before it, and checks.js after it to log its results.
import { spawn } from "node:child_process";
import { once } from "node:events";
import { mkdtemp, readFile, rm } from "node:fs/promises";
import { createServer } from "node:http";
import { tmpdir } from "node:os";
import { extname, join } from "node:path";
import { createInterface } from "node:readline";

const timeLimit = 300_000;
const types = { ".html": "text/html", ".js": "text/javascript", ".css": "text/css" };

async function contents(path) {
  if (path === "/rig.js" || path === "/checks.js") return readFile(join(import.meta.dirname, path));
  const file = await readFile(join(process.env.SITE, path));
  if (path !== "/index.html") return file;
  return String(file)
    .replace("<script", `<script src="/rig.js"></script><script`)
    .replace("</head>", `<script type="module" src="/checks.js"></script></head>`);
}

const server = createServer(async (request, response) => {
  const { pathname } = new URL(request.url, "http://localhost");
  const path = pathname === "/" ? "/index.html" : pathname;
  const body = await contents(path).catch(() => null);
  response.writeHead(body ? 200 : 404, { "content-type": types[extname(path)] ?? "text/plain" });
  response.end(body);
});
await once(server.listen(0, "127.0.0.1"), "listening");

const profile = await mkdtemp(join(tmpdir(), "crab-"));
const browser = spawn(
  process.env.CHROME_PATH || "chromium",
  [
    "--headless",
    "--enable-logging=stderr",
    "--disable-background-networking",
    `--user-data-dir=${profile}`,
    // Chromium can't have its own sandbox as root, and here it opens nothing but this site.
    ...(process.getuid?.() === 0 ? ["--no-sandbox"] : []),
    `http://127.0.0.1:${server.address().port}/`,
  ],
  { stdio: ["ignore", "ignore", "pipe"], timeout: timeLimit },
);

const report = Promise.withResolvers();
createInterface(browser.stderr).on("line", line => {
  const [, logged] = line.match(/results: ([^"\s]+)/) ?? [];
  if (logged) report.resolve(JSON.parse(decodeURIComponent(logged)));
});
const closed = new Promise(resolve => browser.on("close", resolve));
browser.on("error", report.reject);
closed.then(() => report.reject(new Error("Chromium ended, or ran out of time, with no report")));

try {
  const results = await report.promise;
  for (const { title, failure } of results) {
    console.log(failure ? `FAILED: ${title}\n  ${failure}` : `ok: ${title}`);
  }
  process.exitCode = results.some(result => result.failure) ? 1 : 0;
} finally {
  browser.kill();
  await closed;
  server.close();
  await rm(profile, { recursive: true, force: true, maxRetries: 10 });
}
