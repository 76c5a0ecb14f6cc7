// Serves the built site on the loopback address, and opens it in a headless Chromium.
import { spawn, spawnSync } from "node:child_process";
import { once } from "node:events";
import { mkdtemp, readFile, rm } from "node:fs/promises";
import { createServer } from "node:http";
import { tmpdir } from "node:os";
import { extname, join } from "node:path";

const types = { ".html": "text/html", ".js": "text/javascript", ".css": "text/css" };
const names = ["chromium", "chromium-browser", "google-chrome", "chrome-headless-shell"];
const mostMilliseconds = 300_000;

// The text of one of this folder's scripts for the page.
export const pageScript = (name) => readFile(new URL(name, import.meta.url), "utf8");

// Gives `use` a browser whose profile starts out empty.
export async function withChromium(site, use) {
  const server = await serve(site);
  const profile = await mkdtemp(join(tmpdir(), "sixth-time-"));
  let browser = launch(profile);
  const open = (address, options) =>
    openTab(browser.send, `http://127.0.0.1:${server.address().port}${address}`, options);
  try {
    await use({
      open,

      // Gives `work` a private tab, and closes it afterward. With a `size`, which is a width and a
      // height, the page has first been drawn at that.
      async inTab(address, { prelude, size }, work) {
        const tab = await open(address, { prelude, isPrivate: true });
        if (size) await tab.resize(...size);
        return work(tab).finally(tab.close);
      },

      // Kills all of its processes, as a crash would, and starts it again with the same profile.
      async crash() {
        process.kill(-browser.pid, "SIGKILL");
        await browser.exited;
        browser = launch(profile);
      },
    });
  } finally {
    await browser.send("Browser.close").catch(() => {}); // It may exit before it answers.
    await browser.exited;
    server.close();
    await rm(profile, { recursive: true, force: true, maxRetries: 10 });
  }
}

// `prelude` runs after controls.js, and ahead of the page's own scripts. A private tab has
// storage of its own.
async function openTab(send, url, { prelude = "", isPrivate = false } = {}) {
  const context = isPrivate ? await send("Target.createBrowserContext") : {};
  const { targetId } = await send("Target.createTarget", { url: "about:blank", ...context });
  const { sessionId } = await send("Target.attachToTarget", { targetId, flatten: true });
  await send("Page.enable", {}, sessionId);
  const source = (await pageScript("controls.js")) + prelude;
  await send("Page.addScriptToEvaluateOnNewDocument", { source }, sessionId);
  await send("Page.navigate", { url }, sessionId);

  // Calls a function in the page, and returns what it gives.
  async function run(work, ...args) {
    const expression = `(${work})(...${JSON.stringify(args)})`;
    const call = { expression, awaitPromise: true, returnByValue: true, userGesture: true };
    const { result, exceptionDetails } = await send("Runtime.evaluate", call, sessionId);
    if (exceptionDetails) throw new Error(result.description);
    return result.value;
  }

  return {
    run,
    async press(...labels) {
      for (const label of labels) await run((it) => controls.press(it), label);
    },
    // For a control that may have yet to arrive from another tab.
    pressOnceShown: (label) => run((it) => controls.pressOnceShown(it), label),
    readPass: () => run(async () => Number((await controls.find("Pass")).value)),
    async resize(width, height) {
      const metrics = { width, height, deviceScaleFactor: 1, mobile: false };
      await send("Emulation.setDeviceMetricsOverride", metrics, sessionId);
      await run(() => controls.opened());
      await run(() => new Promise((it) => requestAnimationFrame(() => requestAnimationFrame(it))));
    },
    // As under a contrast theme, which is "light" or "dark".
    forceColors(scheme) {
      const features = [{ name: "forced-colors", value: "active" }, { name: "prefers-color-scheme", value: scheme }];
      return send("Emulation.setEmulatedMedia", { features }, sessionId);
    },
    // The pointer stays where it clicked.
    async click({ x, y }) {
      for (const type of ["mouseMoved", "mousePressed", "mouseReleased"]) {
        await send("Input.dispatchMouseEvent", { type, x, y, button: "left", clickCount: 1 }, sessionId);
      }
    },
    // The red, green and blue that the window shows at each point. It's drawn at twice its size.
    async colorsAt(points) {
      const [xs, ys] = [points.map((it) => it.x), points.map((it) => it.y)];
      const [x, y] = [Math.floor(Math.min(...xs)), Math.floor(Math.min(...ys))];
      const clip = { x, y, width: Math.max(...xs) - x + 2, height: Math.max(...ys) - y + 2, scale: 2 };
      const { data } = await send("Page.captureScreenshot", { clip }, sessionId);
      return run(readColors, data, points.map((it) => [2 * (it.x - x), 2 * (it.y - y)]));
    },
    async hide() {
      const cover = await send("Target.createTarget", { url: "about:blank", ...context });
      await send("Target.activateTarget", cover);
    },
    close: () => send("Target.closeTarget", { targetId }),
  };
}

// This runs in the page, which can decode a PNG.
async function readColors(base64, pixels) {
  const bytes = Uint8Array.from(atob(base64), (it) => it.charCodeAt(0));
  const picture = await createImageBitmap(new Blob([bytes]));
  const pen = new OffscreenCanvas(picture.width, picture.height).getContext("2d");
  pen.drawImage(picture, 0, 0);
  return pixels.map(([x, y]) => [...pen.getImageData(x, y, 1, 1).data].slice(0, 3));
}

async function serve(site) {
  const server = createServer(async (request, response) => {
    const { pathname } = new URL(request.url, "http://127.0.0.1");
    const file = join(site, pathname === "/" ? "index.html" : pathname);
    const body = await readFile(file).catch(() => null);
    response.writeHead(body ? 200 : 404, { "content-type": types[extname(file)] ?? "text/plain" });
    response.end(body);
  });
  await once(server.listen(0, "127.0.0.1").unref(), "listening");
  return server;
}

function launch(profile) {
  const { CHROME, CHROME_PATH, STET_NO_BROWSER_SANDBOX } = process.env;
  const program = CHROME ?? CHROME_PATH ?? names.find((it) => !spawnSync(it, ["--version"]).error);
  if (!program) throw new Error("This needs Chromium, on PATH or in CHROME_PATH.");
  const flags = ["--headless", "--remote-debugging-pipe", "--disable-background-networking"];
  if (STET_NO_BROWSER_SANDBOX) flags.push("--no-sandbox");
  const browser = spawn(program, [...flags, `--user-data-dir=${profile}`], {
    stdio: ["ignore", "ignore", "ignore", "pipe", "pipe"],
    timeout: mostMilliseconds,
    detached: true, // Its processes form a group. They end when the pipe closes.
  });
  return { pid: browser.pid, exited: once(browser, "exit"), send: connect(browser) };
}

// The DevTools protocol, whose messages are JSON and end with a zero byte.
function connect(browser) {
  const [, , , requests, replies] = browser.stdio;
  const gone = once(browser, "exit").then(() => ({ error: { message: "Chromium has exited" } }));
  const waiting = [];
  let unread = "";
  requests.on("error", () => {}); // `gone` reports it.
  replies.setEncoding("utf8").on("data", (text) => {
    const messages = (unread + text).split("\0");
    unread = messages.pop();
    for (const reply of messages.map((it) => JSON.parse(it))) waiting[reply.id]?.(reply);
  });

  return async (method, params = {}, sessionId) => {
    requests.write(JSON.stringify({ id: waiting.length, method, params, sessionId }) + "\0");
    const { result, error } = await Promise.race([new Promise((it) => waiting.push(it)), gone]);
    if (error) throw new Error(`${method}: ${error.message}`);
    return result;
  };
}
