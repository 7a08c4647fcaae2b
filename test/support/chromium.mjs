// Opens the built site in Chromium, for what a page test can't set up, such as forced colors.
import { spawn } from "node:child_process";
import { once } from "node:events";
import { mkdtempSync, readFileSync, rmSync } from "node:fs";
import { createServer } from "node:http";
import { tmpdir } from "node:os";
import { extname, join } from "node:path";
import { setTimeout } from "node:timers/promises";

const types = { ".html": "text/html", ".js": "text/javascript", ".css": "text/css" };

function serveSite() {
  return createServer((request, response) => {
    const file = request.url === "/" ? "index.html" : request.url;
    try {
      const body = readFileSync(join(process.env.SITE, file));
      response.writeHead(200, { "content-type": types[extname(file)] ?? "text/plain" }).end(body);
    } catch {
      response.writeHead(404).end();
    }
  }).listen(0, "127.0.0.1");
}

// Returns a function that sends one command of the DevTools protocol, and gives its answer.
function connect(browser) {
  const waiting = [];
  let unread = "";
  browser.stdio[4].setEncoding("utf8").on("data", (chunk) => {
    const messages = (unread + chunk).split("\0");
    unread = messages.pop();
    for (const message of messages.map((text) => JSON.parse(text))) waiting[message.id]?.(message);
  });

  return (method, params = {}, sessionId) => new Promise((resolve, reject) => {
    const id = waiting.length;
    waiting.push(({ result, error }) => error ? reject(new Error(error.message)) : resolve(result));
    browser.stdio[3].write(JSON.stringify({ id, method, params, sessionId }) + "\0");
  });
}

class Page {
  constructor(send, origin) { Object.assign(this, { send, origin }); }

  // Runs a function in the page, and lets the page draw what came of it.
  async run(code, ...values) {
    const expression = `(async () => {
      const answer = await (${code})(...${JSON.stringify(values)});
      await new Promise(requestAnimationFrame);
      for (const animation of document.getAnimations()) animation.finish();
      return answer;
    })()`;
    const options = { expression, awaitPromise: true, returnByValue: true };
    const { result, exceptionDetails } = await this.send("Runtime.evaluate", options);
    if (exceptionDetails) throw new Error(exceptionDetails.exception.description);
    return result.value;
  }

  // This polls, since a promise that waited in the page could be lost with the blank one before it.
  async open() {
    await this.send("Page.navigate", { url: this.origin });
    const isDrawn = { expression: "document.querySelector('footer') !== null" };
    while (!(await this.send("Runtime.evaluate", isDrawn)).result.value) await setTimeout(50);
  }

  type(selector, text) {
    return this.run((selector, text) => {
      const field = document.querySelector(selector);
      field.value = text;
      field.dispatchEvent(new Event("input", { bubbles: true }));
    }, selector, text);
  }

  click(selector) { return this.run((it) => document.querySelector(it).click(), selector); }

  async forceColors(isForced) {
    const features = [{ name: "forced-colors", value: isForced ? "active" : "none" }];
    await this.send("Emulation.setEmulatedMedia", { features });
    await this.run(() => {});
  }

  // Two pictures are equal as strings when their pixels are.
  async picture(box) {
    const options = { optimizeForSpeed: true, clip: box && { ...box, scale: 1 } };
    return (await this.send("Page.captureScreenshot", options)).data;
  }
}

export async function withPage(use) {
  const server = serveSite();
  await once(server, "listening");
  const profile = mkdtempSync(join(tmpdir(), "hindsight-"));
  const flags = ["--headless", "--remote-debugging-pipe", `--user-data-dir=${profile}`];

  // Or a pixel could depend on what had been drawn there before.
  flags.push("--disable-partial-raster");

  // Chromium's own sandbox won't start for root.
  if (process.getuid?.() === 0) flags.push("--no-sandbox");
  const program = process.env.CHROME_PATH ?? process.env.CHROME ?? "chromium";
  const stdio = ["ignore", "ignore", "ignore", "pipe", "pipe"];
  const browser = spawn(program, flags, { stdio, timeout: 300_000 });
  const send = connect(browser);
  const exit = once(browser, "exit");
  const session = async () => {
    const { targetId } = await send("Target.createTarget", { url: "about:blank" });
    const { sessionId } = await send("Target.attachToTarget", { targetId, flatten: true });
    const origin = `http://127.0.0.1:${server.address().port}`;
    const page = new Page((method, params) => send(method, params, sessionId), origin);
    const window = { width: 1280, height: 900, deviceScaleFactor: 1, mobile: false };
    await page.send("Emulation.setDeviceMetricsOverride", window);
    await page.open();
    await use(page);
  };

  try {
    await Promise.race([session(), exit.then(() => { throw new Error("Chromium has gone."); })]);
  } finally {
    send("Browser.close");
    await exit;
    server.close();
    rmSync(profile, { recursive: true, force: true, maxRetries: 5 });
  }
}
