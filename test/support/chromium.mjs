// Serves the built site on the loopback address, and opens it in a headless Chromium.
import { spawn, spawnSync } from "node:child_process";
import { once } from "node:events";
import { mkdtemp, readFile, rm } from "node:fs/promises";
import { createServer } from "node:http";
import { tmpdir } from "node:os";
import { extname, join } from "node:path";

const types = { ".html": "text/html", ".js": "text/javascript", ".css": "text/css" };
const names = ["chromium", "chromium-browser", "google-chrome", "chrome-headless-shell"];
const mostMilliseconds = 300_000;

// Gives `use` a function that opens an address in a new tab, and returns what a function gives
// there. `prelude` runs in each tab ahead of the page's own scripts.
export async function withChromium(site, prelude, use) {
  const server = await serve(site);
  const profile = await mkdtemp(join(tmpdir(), "sixth-time-"));
  const browser = launch(profile);
  const exited = once(browser, "exit");
  const send = connect(browser);
  try {
    await use(async (address, work) => {
      const { browserContextId } = await send("Target.createBrowserContext");
      const { targetId } = await send("Target.createTarget", { url: "about:blank", browserContextId });
      const { sessionId } = await send("Target.attachToTarget", { targetId, flatten: true });
      const url = `http://127.0.0.1:${server.address().port}${address}`;
      await send("Page.enable", {}, sessionId);
      await send("Page.addScriptToEvaluateOnNewDocument", { source: prelude }, sessionId);
      await send("Page.navigate", { url }, sessionId);

      const call = { expression: `(${work})()`, awaitPromise: true, returnByValue: true };
      const { result, exceptionDetails } = await send("Runtime.evaluate", call, sessionId);
      if (exceptionDetails) throw new Error(result.description);
      await send("Target.closeTarget", { targetId });
      return result.value;
    });
  } finally {
    await send("Browser.close").catch(() => {}); // It may exit before it answers.
    await exited;
    server.close();
    await rm(profile, { recursive: true, force: true, maxRetries: 10 });
  }
}

async function serve(site) {
  const server = createServer(async (request, response) => {
    const { pathname } = new URL(request.url, "http://127.0.0.1");
    const file = join(site, pathname === "/" ? "index.html" : pathname);
    const body = await readFile(file).catch(() => null);
    response.writeHead(body ? 200 : 404, { "content-type": types[extname(file)] ?? "text/plain" });
    response.end(body);
  });
  await once(server.listen(0, "127.0.0.1").unref(), "listening");
  return server;
}

function launch(profile) {
  const { CHROME, CHROME_PATH, STET_NO_BROWSER_SANDBOX } = process.env;
  const program = CHROME ?? CHROME_PATH ?? names.find((it) => !spawnSync(it, ["--version"]).error);
  if (!program) throw new Error("This needs Chromium, on PATH or in CHROME_PATH.");
  const flags = ["--headless", "--remote-debugging-pipe", "--disable-background-networking"];
  if (STET_NO_BROWSER_SANDBOX) flags.push("--no-sandbox");
  return spawn(program, [...flags, `--user-data-dir=${profile}`], {
    stdio: ["ignore", "ignore", "ignore", "pipe", "pipe"],
    timeout: mostMilliseconds,
  });
}

// The DevTools protocol, whose messages are JSON and end with a zero byte.
function connect(browser) {
  const [, , , requests, replies] = browser.stdio;
  const gone = once(browser, "exit").then(() => ({ error: { message: "Chromium has exited" } }));
  const waiting = [];
  let unread = "";
  requests.on("error", () => {}); // `gone` reports it.
  replies.setEncoding("utf8").on("data", (text) => {
    const messages = (unread + text).split("\0");
    unread = messages.pop();
    for (const reply of messages.map((it) => JSON.parse(it))) waiting[reply.id]?.(reply);
  });

  return async (method, params = {}, sessionId) => {
    requests.write(JSON.stringify({ id: waiting.length, method, params, sessionId }) + "\0");
    const { result, error } = await Promise.race([new Promise((it) => waiting.push(it)), gone]);
    if (error) throw new Error(`${method}: ${error.message}`);
    return result;
  };
}
