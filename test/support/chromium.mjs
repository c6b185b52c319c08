// Serves the built site on the loopback address, and drives it in Chromium over the DevTools pipe.
import { spawn } from "node:child_process";
import { once } from "node:events";
import { mkdtemp, readFile, rm } from "node:fs/promises";
import { createServer } from "node:http";
import { tmpdir } from "node:os";
import { extname, join } from "node:path";
import { setTimeout as sleep } from "node:timers/promises";

const site = process.env.SITE ?? "site/tmp/site";
const types = { ".html": "text/html", ".js": "text/javascript", ".svg": "image/svg+xml" };

// Drawing in software is slow, and slower on a busy machine. Only a failing test waits this long.
const patience = 90_000;

// The card has dates, so every browser starts at this time, in UTC.
const opening = Date.parse("2027-03-01T09:00:00Z");

function shiftDate(milliseconds) {
  const { now } = Date;
  Date.now = () => now() + milliseconds;
}

// Tries `check` until it stops throwing, and returns its answer.
export async function eventually(check) {
  const deadline = Date.now() + patience;
  for (;;) {
    try {
      return await check();
    } catch (error) {
      if (Date.now() > deadline) throw error;
      await sleep(100);
    }
  }
}

// Runs `steps` in a browser that has nothing saved, and fails if a page reports an error.
export async function inChromium(steps) {
  const server = createServer(serve).listen(0, "127.0.0.1");
  await once(server, "listening");
  const folder = await mkdtemp(join(tmpdir(), "haircut-"));
  const browser = new Browser(`http://127.0.0.1:${server.address().port}`, folder);
  try {
    await browser.send("Browser.setDownloadBehavior", { behavior: "allow", downloadPath: folder });
    await steps(browser);
    if (browser.errors.length > 0) throw new Error(browser.errors.join("\n"));
  } finally {
    await browser.close();
    server.close();
    await rm(folder, { recursive: true, force: true, maxRetries: 10 });
  }
}

async function serve(request, response) {
  const { pathname } = new URL(request.url, "http://127.0.0.1");
  const file = join(site, pathname === "/" ? "index.html" : pathname);
  const body = await readFile(file).catch(() => null);
  response.writeHead(body ? 200 : 404, { "content-type": types[extname(file)] ?? "text/plain" });
  response.end(body);
}

class Browser {
  errors = [];
  #waiting = new Map();
  #lastId = 0;
  #shift = opening - Date.now();
  #process;
  #closed;

  constructor(origin, folder) {
    Object.assign(this, { origin, folder });
    const flags = [
      "--headless",
      "--remote-debugging-pipe",
      `--user-data-dir=${join(folder, "profile")}`,
      "--window-size=1280,900",
      "--disable-background-networking",
      "--force-prefers-reduced-motion",
      "--use-angle=swiftshader",
      "--enable-unsafe-swiftshader",
      ...(process.env.STET_NO_BROWSER_SANDBOX === "1" ? ["--no-sandbox"] : []),
    ];

    const program = process.env.CHROME_PATH ?? process.env.CHROME ?? "chromium";
    this.#process = spawn(program, flags, { stdio: ["ignore", "ignore", "ignore", "pipe", "pipe"] });
    this.#closed = once(this.#process, "exit").then(() => {
      for (const { reject } of this.#waiting.values()) reject(new Error("Chromium has ended"));
    });

    let unread = "";
    this.#process.stdio[4].setEncoding("utf8").on("data", chunk => {
      const messages = (unread + chunk).split("\0");
      unread = messages.pop();
      for (const message of messages) this.#receive(JSON.parse(message));
    });
  }

  #receive({ id, result, error, method, params }) {
    if (method === "Runtime.exceptionThrown") this.errors.push(describe(params.exceptionDetails));
    if (method === "Runtime.consoleAPICalled" && params.type === "error") {
      this.errors.push(params.args.map(part => part.value ?? part.description).join(" "));
    }

    const caller = this.#waiting.get(id);
    this.#waiting.delete(id);
    if (error) caller?.reject(new Error(error.message));
    else caller?.resolve(result);
  }

  send(method, params = {}, sessionId = undefined) {
    const id = ++this.#lastId;
    this.#process.stdio[3].write(JSON.stringify({ id, method, params, sessionId }) + "\0");
    return new Promise((resolve, reject) => this.#waiting.set(id, { resolve, reject }));
  }

  // Each of `spies` is a function that runs in the tab before the page's own script does.
  async open(address, ...spies) {
    // A tab has a window to itself, since one that's behind another gets no frames.
    const blank = { url: "about:blank", newWindow: true };
    const { targetId } = await this.send("Target.createTarget", blank);
    const { sessionId } = await this.send("Target.attachToTarget", { targetId, flatten: true });
    const tab = new Tab(this, sessionId);
    await tab.send("Page.enable");
    await tab.send("Runtime.enable");
    await tab.send("Emulation.setTimezoneOverride", { timezoneId: "UTC" });
    for (const source of [`(${shiftDate})(${this.#shift})`, ...spies.map(spy => `(${spy})()`)]) {
      await tab.send("Page.addScriptToEvaluateOnNewDocument", { source });
    }

    await tab.send("Page.navigate", { url: this.origin + address });
    await eventually(() => tab.run(() => document.querySelector("#head").id));
    return tab;
  }

  async close() {
    this.#process.kill();
    await this.#closed;
  }
}

function describe(details) {
  return details.exception?.description ?? details.text;
}

class Tab {
  constructor(browser, sessionId) {
    this.browser = browser;
    this.send = (method, params) => browser.send(method, params, sessionId);
  }

  // Calls a function in the page. It sees nothing of this process but its arguments.
  async run(code, ...args) {
    const expression = `(${code})(...${JSON.stringify(args)})`;
    const options = { awaitPromise: true, returnByValue: true, userGesture: true };
    const reply = await this.send("Runtime.evaluate", { expression, ...options });
    if (reply.exceptionDetails) throw new Error(describe(reply.exceptionDetails));
    return reply.result.value;
  }

  // Clicks each control in turn, by its whole label.
  async click(...labels) {
    for (const label of labels) {
      await eventually(() => this.run(label => {
        const controls = [...document.querySelectorAll("button, label, [role=tab]")];
        const found = controls.filter(control => control.textContent.trim() === label);
        if (found.length !== 1) throw new Error(`${found.length} controls are called ${label}`);
        found[0].click();
      }, label));
    }
  }

  async slide(label, place) {
    await eventually(() => this.run((label, place) => {
      const slider = document.querySelector(`input[aria-label="${label}"]`);
      slider.value = place;
      slider.dispatchEvent(new Event("input", { bubbles: true }));
    }, label, place));
  }

  // Presses Save picture, and returns the file, which has to have this code in its name.
  async saveCard(code) {
    const file = join(this.browser.folder, `haircut-${code}.png`);
    await eventually(() => this.run(() => document.querySelector(".actions .primary").click()));
    const png = await eventually(async () => {
      const bytes = await readFile(file);
      if (!bytes.subarray(-12).includes("IEND")) throw new Error("the picture is unfinished");
      return bytes;
    });

    await rm(file);
    return png;
  }
}

// A spy for a browser that has no WebGL.
export function withoutWebGL() {
  delete window.WebGL2RenderingContext;
}
