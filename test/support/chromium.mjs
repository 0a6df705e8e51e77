// Opens the built site in Chromium, for the browser's settings that test_tabs doesn't have.
import { spawn } from "node:child_process";
import { once } from "node:events";
import { mkdtemp, readFile, rm } from "node:fs/promises";
import { createServer } from "node:http";
import { tmpdir } from "node:os";
import { extname, join } from "node:path";
import { setTimeout as sleep } from "node:timers/promises";

const contentTypes = { ".html": "text/html", ".js": "text/javascript", ".svg": "image/svg+xml" };

async function serve(folder) {
  const server = createServer(async (request, response) => {
    const path = new URL(request.url, "http://site").pathname;
    const file = join(folder, path === "/" ? "index.html" : path);
    const body = await readFile(file).catch(() => null);
    response.writeHead(body ? 200 : 404, { "content-type": contentTypes[extname(file)] ?? "" });
    response.end(body);
  });
  await once(server.listen(0, "127.0.0.1"), "listening");
  return server;
}

// Returns a function that sends Chromium a DevTools command, and waits for its result.
function connect(chromium) {
  const waiting = new Map();
  let unread = "";
  chromium.stdio[4].setEncoding("utf8").on("data", text => {
    const messages = (unread + text).split("\0");
    unread = messages.pop();
    for (const reply of messages.map(it => JSON.parse(it))) waiting.get(reply.id)?.(reply);
  });

  return async (method, params = {}, sessionId) => {
    const id = waiting.size + 1;
    chromium.stdio[3].write(JSON.stringify({ id, method, params, sessionId }) + "\0");
    const { result, error } = await new Promise(resolve => waiting.set(id, resolve));
    if (error) throw new Error(`${method}: ${error.message}`);
    return result;
  };
}

export async function withTab(steps, { fontSize = 16 } = {}) {
  const server = await serve(process.env.SITE);
  const origin = `http://127.0.0.1:${server.address().port}`;
  const profile = await mkdtemp(join(tmpdir(), "chromium-"));
  const flags = ["--headless", "--remote-debugging-pipe", `--user-data-dir=${profile}`];
  flags.push(`--blink-settings=defaultFontSize=${fontSize}`);
  if (process.env.STET_NO_BROWSER_SANDBOX === "1") flags.push("--no-sandbox");
  const chromium = spawn(process.env.CHROME_PATH ?? "chromium", flags, {
    stdio: ["ignore", "ignore", "ignore", "pipe", "pipe"],
  });
  const exited = once(chromium, "exit");
  const send = connect(chromium);
  try {
    const { targetId } = await send("Target.createTarget", { url: "about:blank" });
    const { sessionId } = await send("Target.attachToTarget", { targetId, flatten: true });
    await steps(new Tab((method, params) => send(method, params, sessionId), origin));
  } finally {
    send("Browser.close");
    await exited;
    server.close();
    await rm(profile, { recursive: true, force: true, maxRetries: 5 });
  }
}

// Reports a failure and goes on, so that one run shows them all.
export function check(isRight, failure) {
  if (isRight) return;
  console.error(failure);
  process.exitCode = 1;
}

class Tab {
  constructor(send, origin) {
    this.send = send;
    this.origin = origin;
  }

  // Calls a function in the page. Its arguments and its result go by JSON.
  async run(code, ...args) {
    const { result, exceptionDetails } = await this.send("Runtime.evaluate", {
      expression: `(${code})(...${JSON.stringify(args)})`,
      awaitPromise: true,
      returnByValue: true,
    });
    if (exceptionDetails) throw new Error(exceptionDetails.exception.description);
    return result.value;
  }

  // A page that's still loading may refuse the question.
  async waitFor(selector) {
    const deadline = Date.now() + 60_000;
    while (!(await this.run(it => !!document.querySelector(it), selector).catch(() => false))) {
      if (Date.now() > deadline) throw new Error(`${selector} never appeared`);
      await sleep(10);
    }
  }

  async load(address, selector) {
    await this.send("Page.navigate", { url: this.origin + address });
    await this.waitFor(selector);
  }

  // Opens the page with this save, and presses the buttons that have these labels.
  async open({ save = {}, address = "/", steps = [], until = "#stage" }) {
    await this.load("/icon.svg", "svg:root");
    await this.run(it => localStorage.setItem("logbook", JSON.stringify(it)), save);
    await this.load(address, "#stage");
    for (const label of steps) await this.press(label);
    await this.waitFor(until);
  }

  press(label) {
    return this.run(async label => {
      const buttons = [...document.querySelectorAll("button")];
      buttons.find(it => (it.ariaLabel ?? it.textContent) === label).click();
      await new Promise(requestAnimationFrame);
    }, label);
  }

  resize(width, height) {
    const metrics = { width, height, deviceScaleFactor: 1, mobile: false };
    return this.send("Emulation.setDeviceMetricsOverride", metrics);
  }

  // The page is always asked to keep still.
  setMedia(settings = {}) {
    const features = Object.entries({ ...settings, "prefers-reduced-motion": "reduce" });
    return this.send("Emulation.setEmulatedMedia", {
      features: features.map(([name, value]) => ({ name, value })),
    });
  }

  // The pixels of the first element that matches, as rows of [red, green, blue].
  async picture(selector) {
    const clip = await this.run(selector => {
      for (const animation of document.getAnimations()) animation.finish();
      const { x, y, width, height } = document.querySelector(selector).getBoundingClientRect();
      return { x: x + scrollX, y: y + scrollY, width, height, scale: 1 };
    }, selector);
    const { data } = await this.send("Page.captureScreenshot", { clip });
    return this.run(async png => {
      const bytes = Uint8Array.from(atob(png), it => it.charCodeAt(0));
      const image = await createImageBitmap(new Blob([bytes]));
      const canvas = new OffscreenCanvas(image.width, image.height).getContext("2d");
      canvas.drawImage(image, 0, 0);
      return Array.from({ length: image.height }, (_, y) => {
        const row = canvas.getImageData(0, y, image.width, 1).data;
        return Array.from({ length: image.width }, (_, x) => [...row.slice(4 * x, 4 * x + 3)]);
      });
    }, data);
  }
}
