// Opens the built site in Chromium, for what test_tabs can't show: scroll bars that take up room.
import { spawn } from "node:child_process";
import { once } from "node:events";
import { mkdtemp, readFile, rm } from "node:fs/promises";
import { createServer } from "node:http";
import { tmpdir } from "node:os";
import { extname, join } from "node:path";

const types = { ".html": "text/html", ".css": "text/css", ".js": "text/javascript" };
const keyCodes = { Tab: 9, Enter: 13, PageUp: 33, PageDown: 34, ArrowDown: 40 };

async function serve(folder) {
  const server = createServer(async (request, response) => {
    const path = new URL(request.url, "http://localhost").pathname.replace(/\/$/, "/index.html");
    const body = await readFile(join(folder, path)).catch(() => null);
    response.writeHead(body ? 200 : 404, { "content-type": types[extname(path)] ?? "" }).end(body);
  });
  await once(server.listen(0, "127.0.0.1"), "listening");
  return server;
}

// Returns a function that sends one command of the DevTools protocol, and gives its result.
function connect(browser) {
  const waiting = new Map();
  let lastId = 0, unread = "";
  browser.stdio[4].setEncoding("utf8").on("data", text => {
    const messages = (unread + text).split("\0");
    unread = messages.pop();
    for (const message of messages.map(each => JSON.parse(each))) waiting.get(message.id)?.(message);
  });

  return (method, params, sessionId) => new Promise((resolve, reject) => {
    waiting.set(++lastId, ({ result, error }) => error ? reject(Error(error.message)) : resolve(result));
    browser.stdio[3].write(JSON.stringify({ id: lastId, method, params, sessionId }) + "\0");
  });
}

// This runs in the page. Nothing is drawn, which is slow in software, and each frame counts for a
// tenth of a second, however fast the machine is.
function prepare() {
  GPURenderPassEncoder.prototype.draw = () => {};
  const request = requestAnimationFrame;
  let last, frames = 0;
  window.requestAnimationFrame = callback => request(time => {
    if (time !== last) [last, frames] = [time, frames + 1];
    callback(frames * 100);
  });

  window.nextFrame = () => new Promise(request);
}

export async function withTab(flags, use) {
  const server = await serve(process.env.SITE);
  const profile = await mkdtemp(join(tmpdir(), "chromium-"));
  const browser = spawn(process.env.CHROME_PATH ?? "chromium", [
    "--headless", "--remote-debugging-pipe", `--user-data-dir=${profile}`,
    "--disable-background-networking", "--disable-smooth-scrolling",
    "--enable-unsafe-webgpu", "--use-webgpu-adapter=swiftshader", "--enable-unsafe-swiftshader",
    "--enable-features=Vulkan", "--use-vulkan=swiftshader", "--use-angle=swiftshader",
    ...(process.getuid() === 0 ? ["--no-sandbox"] : []), // Root can't have Chromium's sandbox.
    ...flags,
  ], { stdio: ["ignore", "ignore", "ignore", "pipe", "pipe"] });
  const closed = once(browser, "close"), sendToBrowser = connect(browser);

  try {
    const { targetId } = await sendToBrowser("Target.createTarget", { url: "about:blank" });
    const { sessionId } = await sendToBrowser("Target.attachToTarget", { targetId, flatten: true });
    const send = (method, params) => sendToBrowser(method, params, sessionId);
    await send("Page.enable");
    const resize = (width, height) =>
      send("Emulation.setDeviceMetricsOverride", { width, height, deviceScaleFactor: 1, mobile: false });
    await resize(500, 500);
    await send("Page.addScriptToEvaluateOnNewDocument", { source: `(${prepare})()` });
    await send("Page.navigate", { url: `http://127.0.0.1:${server.address().port}/` });
    await use({
      send,
      resize,

      // Calls a function in the page.
      async run(code, ...values) {
        const expression = `(${code})(...${JSON.stringify(values)})`;
        const { result, exceptionDetails } =
          await send("Runtime.evaluate", { expression, awaitPromise: true, returnByValue: true });
        if (exceptionDetails) throw Error(result.description);
        return result.value;
      },

      async press(key, { shift } = {}) {
        const event = { key, code: key, windowsVirtualKeyCode: keyCodes[key], modifiers: shift ? 8 : 0 };
        await send("Input.dispatchKeyEvent", { type: "keyDown", text: key === "Enter" ? "\r" : "", ...event });
        await send("Input.dispatchKeyEvent", { type: "keyUp", ...event });
      },
    });
  } finally {
    sendToBrowser("Browser.close");
    await closed;
    server.close();
    await rm(profile, { recursive: true, force: true, maxRetries: 5 });
  }
}
