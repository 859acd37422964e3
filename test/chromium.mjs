// Plays the built site in a real Chromium, for what a page test's browser can't do.
import { spawn } from "node:child_process";
import { once } from "node:events";
import { mkdtemp, readFile, rm } from "node:fs/promises";
import { createServer } from "node:http";
import { tmpdir } from "node:os";
import { extname, join } from "node:path";
import { setTimeout as sleep } from "node:timers/promises";

const types = { ".html": "text/html", ".css": "text/css", ".js": "text/javascript" };

// /elsewhere stands for any other page.
async function serve(request, response) {
  const path = new URL(request.url, "http://site").pathname.replace(/^\/$/, "/index.html");
  if (path === "/elsewhere") return response.setHeader("content-type", "text/html").end("Elsewhere");
  const body = await readFile(join(process.env.SITE, path)).catch(() => null);
  response.writeHead(body ? 200 : 404, { "content-type": types[extname(path)] ?? "" }).end(body);
}

// Returns a function that sends a DevTools command, and waits for its result.
function connect(browser) {
  const waiting = new Map();
  let count = 0, unread = "";
  browser.stdio[4].setEncoding("utf8").on("data", (chunk) => {
    const messages = (unread + chunk).split("\0");
    unread = messages.pop();
    for (const message of messages.map((it) => JSON.parse(it))) waiting.get(message.id)?.(message);
  });

  return (method, params, sessionId) => new Promise((resolve, reject) => {
    waiting.set(++count, ({ error, result }) => error ? reject(Error(error.message)) : resolve(result));
    browser.stdio[3].write(JSON.stringify({ id: count, method, params, sessionId }) + "\0");
  });
}

export async function withChromium(flags, steps) {
  const server = createServer(serve).listen(0, "127.0.0.1");
  const profile = await mkdtemp(join(tmpdir(), "chromium-"));
  const browser = spawn(process.env.CHROME_PATH ?? process.env.CHROME ?? "chromium", [
    "--headless", "--no-sandbox", "--remote-debugging-pipe", `--user-data-dir=${profile}`, ...flags,
  ], { stdio: ["ignore", "ignore", "ignore", "pipe", "pipe"], timeout: 600_000 });
  const closed = once(browser, "close");
  try {
    const ask = connect(browser);
    const send = (...command) => Promise.race([
      ask(...command), closed.then(() => Promise.reject(Error("Chromium has closed"))),
    ]);

    const { targetId } = await send("Target.createTarget", { url: "about:blank" });
    const { sessionId } = await send("Target.attachToTarget", { targetId, flatten: true });
    await steps(new Tab(send, sessionId, `http://127.0.0.1:${server.address().port}`));
  } finally {
    browser.kill();
    await closed;
    server.close();
    await rm(profile, { recursive: true, maxRetries: 5 });
  }
}

class Tab {
  constructor(send, session, origin) {
    this.tellBrowser = send;
    this.send = (method, params) => send(method, params, session);
    this.origin = origin;
  }

  async read(expression) {
    const reply = await this.send("Runtime.evaluate", { expression, returnByValue: true, awaitPromise: true });
    if (reply.exceptionDetails) throw Error(reply.exceptionDetails.exception.description);
    return reply.result.value;
  }

  // The limit is generous, since the gate runs on busy machines.
  async until(expression) {
    for (const end = Date.now() + 60_000; Date.now() < end; await sleep(20)) {
      if (await this.read(expression).catch(() => false)) return;
    }

    throw Error(`never true: ${expression}`);
  }

  async visit(address) { await this.send("Page.navigate", { url: this.origin + address }); }

  text(selector) { return this.read(`document.querySelector("${selector}").textContent`); }

  key(type, code, key = code) { return this.send("Input.dispatchKeyEvent", { type, code, key }); }
}
