// Opens the built page in Chromium, for input that Stet's test tabs can't give.
import { spawn } from "node:child_process";
import { once } from "node:events";
import { mkdtempSync, readFileSync, rmSync } from "node:fs";
import { createServer } from "node:http";
import { tmpdir } from "node:os";
import { extname, join } from "node:path";
import { setTimeout as sleep } from "node:timers/promises";

const types = { ".html": "text/html", ".js": "text/javascript", ".css": "text/css" };

function serveFile(request, response) {
  const { pathname } = new URL(request.url, "http://127.0.0.1");
  const file = join(process.env.SITE, pathname === "/" ? "index.html" : pathname);
  try {
    const body = readFileSync(file);
    response.writeHead(200, { "content-type": types[extname(file)] ?? "text/plain" }).end(body);
  } catch {
    response.writeHead(404).end();
  }
}

// DevTools messages are JSON, and each ends with a zero byte.
function connect(browser) {
  const waiting = new Map();
  let lastId = 0;
  let unread = "";
  browser.stdio[4].setEncoding("utf8").on("data", (text) => {
    const messages = (unread + text).split("\0");
    unread = messages.pop();
    for (const { id, result, error } of messages.map((message) => JSON.parse(message))) {
      if (error) waiting.get(id)?.reject(new Error(error.message));
      else waiting.get(id)?.resolve(result);
    }
  });
  browser.on("exit", () => waiting.forEach(({ reject }) => reject(new Error("Chromium quit"))));

  return (method, params = {}, sessionId) =>
    new Promise((resolve, reject) => {
      waiting.set(++lastId, { resolve, reject });
      browser.stdio[3].write(JSON.stringify({ id: lastId, method, params, sessionId }) + "\0");
    });
}

// Each tab has storage of its own, which starts with `stored`, unless it's given another's context.
async function openTab(call, address, stored, width = 1400, context = undefined) {
  context ??= await call("Target.createBrowserContext");
  const target = { url: "about:blank", newWindow: true, ...context };
  const { targetId } = await call("Target.createTarget", target);
  const { sessionId } = await call("Target.attachToTarget", { targetId, flatten: true });
  const send = (method, params) => call(method, params, sessionId);

  // Runs a function in the page.
  async function run(code, ...values) {
    const { result, exceptionDetails } = await send("Runtime.evaluate", {
      expression: `(${code})(...${JSON.stringify(values)})`,
      returnByValue: true,
      awaitPromise: true,
    });
    if (exceptionDetails) throw new Error(exceptionDetails.exception.description);
    return result.value;
  }

  async function waitFor(code, seconds = 30) {
    for (let tries = 0; tries < 20 * seconds; tries++) {
      if (await run(code)) return;
      await sleep(50);
    }
    throw new Error(`this never became true: ${code}`);
  }

  // Waits until the page has shown all that it's been sent.
  const settle = () =>
    run(async () => {
      for (let frame = 0; frame < 2; frame++) await new Promise(requestAnimationFrame);
    });

  // The window's marker goes with the old page.
  async function reload() {
    await run(() => (window.isOld = true));
    await send("Page.reload");
    await waitFor(() => !window.isOld && document.querySelector("#sheet") !== null);
  }

  const screen = { width, height: 900, deviceScaleFactor: 1, mobile: false };
  await send("Emulation.setDeviceMetricsOverride", screen);
  await send("Page.enable");
  await send("Page.addScriptToEvaluateOnNewDocument", {
    source: `Object.assign(localStorage, ${JSON.stringify(stored)})`,
  });
  await send("Page.navigate", { url: address });
  const openSecond = () => openTab(call, address, {}, width, context);
  return { send, run, waitFor, settle, reload, openSecond };
}

// Calls `use` with a function that opens a tab, and then stops the browser and the server.
export async function withChromium(use) {
  const server = createServer(serveFile).listen(0, "127.0.0.1");
  await once(server, "listening");
  const profile = mkdtempSync(join(tmpdir(), "nib-"));
  const flags = ["--headless", "--remote-debugging-pipe", `--user-data-dir=${profile}`];
  if (process.env.STET_NO_BROWSER_SANDBOX === "1") flags.push("--no-sandbox");
  const browser = spawn(process.env.CHROME_PATH ?? process.env.CHROME ?? "chromium", flags, {
    stdio: ["ignore", "ignore", "pipe", "pipe", "pipe"],
    timeout: 300_000,
  });

  // Chromium's helpers write to the profile too. Its error output closes once they've all ended.
  browser.stderr.resume();
  const closed = once(browser, "close");
  const call = connect(browser);
  try {
    const address = `http://127.0.0.1:${server.address().port}/`;
    await use((stored, width) => openTab(call, address, stored, width));
  } finally {
    // It may quit before it answers.
    call("Browser.close").catch(() => {});
    await closed;
    server.close();
    rmSync(profile, { recursive: true, force: true });
  }
}
