// Opens the built site in Chromium, for what Stet's page tests can't set or read, such as fonts.
import { spawn } from "node:child_process";
import { once } from "node:events";
import { mkdtemp, readFile, rm } from "node:fs/promises";
import { createServer } from "node:http";
import { tmpdir } from "node:os";
import { extname, join } from "node:path";

const types = { ".html": "text/html", ".js": "text/javascript", ".svg": "image/svg+xml" };

async function serve(site) {
  const server = createServer(async (request, response) => {
    const { pathname } = new URL(request.url, "http://site");
    const file = join(site, pathname === "/" ? "index.html" : pathname);
    const body = await readFile(file).catch(() => null);
    response.writeHead(body ? 200 : 404, { "content-type": types[extname(file)] ?? "text/plain" });
    response.end(body);
  });
  await once(server.listen(0, "127.0.0.1"), "listening");
  return server;
}

// Gives `use` a tab, and closes the browser when it's done.
export async function withTab(site, use) {
  const server = await serve(site);
  const profile = await mkdtemp(join(tmpdir(), "four-windows-"));
  const flags = ["--headless", "--remote-debugging-pipe", `--user-data-dir=${profile}`];
  if (process.getuid() === 0) flags.push("--no-sandbox"); // Root can't have the sandbox.
  const chromium = spawn(process.env.CHROME_PATH ?? "chromium", flags, {
    stdio: ["ignore", "ignore", "ignore", "pipe", "pipe"],
  });
  const closed = once(chromium, "close");

  const waiting = new Map();
  let unread = "", lastId = 0, sessionId;
  chromium.stdio[4].setEncoding("utf8").on("data", (text) => {
    const messages = (unread + text).split("\0");
    unread = messages.pop();
    for (const message of messages.map((it) => JSON.parse(it))) {
      waiting.get(message.id ?? message.method)?.(message);
    }
  });
  const next = (key) => new Promise((resolve) => waiting.set(key, resolve));

  async function send(method, params = {}) {
    const id = ++lastId;
    chromium.stdio[3].write(JSON.stringify({ id, sessionId, method, params }) + "\0");
    const { result, error } = await next(id);
    if (error) throw new Error(`${method}: ${error.message}`);
    return result;
  }

  async function visit(address) {
    const url = `http://127.0.0.1:${server.address().port}${address}`;
    await Promise.all([next("Page.loadEventFired"), send("Page.navigate", { url })]);
  }

  // The function is sent as text, so it can use nothing from outside but its arguments.
  async function run(inPage, ...values) {
    const { result, exceptionDetails } = await send("Runtime.evaluate", {
      expression: `(${inPage})(...${JSON.stringify(values)})`,
      awaitPromise: true,
      returnByValue: true,
    });
    if (exceptionDetails) throw new Error(result.description);
    return result.value;
  }

  try {
    const { targetId } = await send("Target.createTarget", { url: "about:blank" });
    ({ sessionId } = await send("Target.attachToTarget", { targetId, flatten: true }));
    await send("Page.enable");
    return await use({ send, visit, run });
  } finally {
    sessionId = undefined;
    await send("Browser.close");
    await closed;
    server.close();
    await rm(profile, { recursive: true, force: true, maxRetries: 5 });
  }
}
