// Drives the built page in a real Chromium, for what a page test can't do to a browser.
import { spawn } from "node:child_process";
import { once } from "node:events";
import { existsSync, mkdtempSync, readFileSync, rmSync } from "node:fs";
import { createServer } from "node:http";
import { tmpdir } from "node:os";
import { extname, join } from "node:path";
import { setTimeout as sleep } from "node:timers/promises";
import { isDeepStrictEqual } from "node:util";

const chromium = process.env.CHROME_PATH ?? process.env.CHROME ?? "chromium";
const types = { ".html": "text/html", ".js": "text/javascript", ".css": "text/css" };

// Serves the built site on the loopback address, until the script ends.
export async function serve() {
  const server = createServer((request, response) => {
    const file = join(process.env.SITE, request.url === "/" ? "index.html" : request.url);
    if (!existsSync(file)) return response.writeHead(404).end();
    response.setHeader("content-type", types[extname(file)] ?? "application/octet-stream");
    response.end(readFileSync(file));
  });
  await once(server.listen(0, "127.0.0.1").unref(), "listening");
  return `http://127.0.0.1:${server.address().port}/`;
}

// Runs `steps` with a browser that has stored nothing yet, and then removes it.
export async function withBrowser(steps) {
  const browser = new Browser(mkdtempSync(join(tmpdir(), "gauge-blocks-")));
  try {
    await steps(browser);
  } finally {
    await browser.kill();
    rmSync(browser.profile, { recursive: true, force: true, maxRetries: 10 });
  }
}

class Browser {
  #process;
  #replies = new Map();
  #nextId = 1;

  constructor(profile) {
    this.profile = profile;
  }

  // Starts the browser if it isn't running.
  async open(url) {
    this.#process ??= this.#start();
    const { targetId } = await this.send("Target.createTarget", { url: "about:blank" });
    const { sessionId } = await this.send("Target.attachToTarget", { targetId, flatten: true });
    const tab = new Tab((method, params) => this.send(method, params, sessionId));
    await tab.visit(url);
    return tab;
  }

  // Ends all of its processes at once, with no chance to write anything out.
  async kill() {
    if (!this.#process?.pid) return;
    process.kill(-this.#process.pid, "SIGKILL");
    await once(this.#process, "exit");
    this.#process = undefined;
  }

  send(method, params = {}, sessionId) {
    const id = this.#nextId++;
    this.#process.stdio[3].write(JSON.stringify({ id, method, params, sessionId }) + "\0");
    return new Promise((resolve, reject) => {
      setTimeout(() => reject(new Error(`${method} had no answer`)), 60_000).unref();
      this.#replies.set(id, ({ result, error }) =>
        error ? reject(new Error(`${method}: ${error.message}`)) : resolve(result));
    });
  }

  #start() {
    const flags = [
      "--headless",
      "--remote-debugging-pipe",
      "--disable-background-networking",
      "--window-size=1280,1400",
      `--user-data-dir=${this.profile}`,
      // Chromium won't start as root with its sandbox.
      ...(process.getuid() === 0 ? ["--no-sandbox"] : []),
    ];
    const stdio = ["ignore", "ignore", "ignore", "pipe", "pipe"];
    const child = spawn(chromium, flags, { stdio, detached: true });
    let unread = "";
    child.stdio[4].setEncoding("utf8").on("data", (text) => {
      const messages = (unread + text).split("\0");
      unread = messages.pop();
      for (const message of messages.map((it) => JSON.parse(it))) {
        this.#replies.get(message.id)?.(message);
      }
    });

    // A killed browser breaks its pipes.
    for (const pipe of child.stdio.slice(3)) pipe.on("error", () => {});
    return child;
  }
}

class Tab {
  constructor(send) {
    this.send = send;
  }

  async visit(url) {
    await this.send("Page.navigate", { url });
    await this.expect(() => this.run(() => document.querySelector("#lengths") !== null), true);
  }

  // Calls a function in the page.
  async run(code, ...args) {
    const expression = `(${code})(...${JSON.stringify(args)})`;
    const reply = await this.send("Runtime.evaluate", {
      expression,
      awaitPromise: true,
      returnByValue: true,
    });
    if (reply.exceptionDetails) throw new Error(reply.exceptionDetails.exception.description);
    return reply.result.value;
  }

  // Waits for `read` to give what's wanted, and fails if it never does.
  async expect(read, wanted, what = String(read)) {
    const deadline = Date.now() + 15_000;
    for (;;) {
      const found = await read();
      if (isDeepStrictEqual(found, wanted)) return;
      if (Date.now() > deadline) {
        throw new Error(`${what}\n wanted ${JSON.stringify(wanted)}\n  found ${JSON.stringify(found)}`);
      }

      await sleep(50);
    }
  }

  // Presses the button or the menu's item that has this label.
  async click(label) {
    const press = (label) => {
      const control = [...document.querySelectorAll("button, [role=menuitem]")].find((it) =>
        it.checkVisibility() && (it.ariaLabel ?? it.innerText).trim().replace(/\s+/g, " ") === label);
      control?.click();
      return control !== undefined;
    };
    await this.expect(() => this.run(press, label), true, `pressing “${label}”`);
  }

  async type(selector, text) {
    await this.run((selector) => {
      document.querySelector(selector).focus();
      document.querySelector(selector).select();
    }, selector);
    await this.send("Input.insertText", { text });
  }

  async add(lengths) {
    await this.type("#lengths", lengths);
    await this.click("Add");
  }

  async strike(block, whereabouts = "") {
    await this.click(`Block ${block}${whereabouts}`);
    await this.click(`Strike out ${block}`);
  }

  texts(selector) {
    const read = (selector) => [...document.querySelectorAll(selector)]
      .filter((it) => it.checkVisibility())
      .map((it) => it.innerText.trim().replace(/\s+/g, " "));
    return this.run(read, selector);
  }
}
