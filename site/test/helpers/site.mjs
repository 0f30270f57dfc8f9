// Serves the built site that SITE names, for as long as the script runs.
import { once } from "node:events";
import { existsSync } from "node:fs";
import { readFile } from "node:fs/promises";
import { createServer } from "node:http";
import { extname, join } from "node:path";

const { SITE } = process.env;
if (!SITE || !existsSync(join(SITE, "index.html"))) {
  console.error("This needs SITE to name the built site. From the project's top, run:");
  console.error(`  stet build && SITE=site/tmp/site ${process.argv[1]}`);
  process.exit(2);
}

const types = { ".html": "text/html", ".js": "text/javascript", ".css": "text/css" };

const server = createServer(async (request, response) => {
  const { pathname } = new URL(request.url, "http://localhost");
  const path = pathname === "/" ? "/index.html" : pathname;
  const body = await readFile(join(SITE, path)).catch(() => null);
  response.writeHead(body ? 200 : 404, { "content-type": types[extname(path)] ?? "text/plain" });
  response.end(body);
});
await once(server.listen(0, "127.0.0.1").unref(), "listening");

export const origin = `http://127.0.0.1:${server.address().port}`;
