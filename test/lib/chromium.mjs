// Serves the built site, and drives Chromium by its DevTools protocol.
import { spawn } from "node:child_process";
import { once } from "node:events";
import fs from "node:fs";
import http from "node:http";
import os from "node:os";
import path from "node:path";

// Calls `use` with a tab, and ends the browser and the server afterward.
export async function withTab(use) {
  const server = http.createServer((request, response) => {
    const file = request.url === "/" ? "/index.html" : request.url;
    response.setHeader("content-type", file.endsWith(".js") ? "text/javascript" : "text/html");
    fs.readFile(path.join(process.env.SITE, file), (error, body) => {
      response.writeHead(error ? 404 : 200).end(body);
    });
  });
  await once(server.listen(0, "127.0.0.1"), "listening");

  const profile = fs.mkdtempSync(path.join(os.tmpdir(), "chromium-"));
  const flags = ["--headless", "--hide-scrollbars", "--remote-debugging-pipe"];
  if (process.getuid() === 0) flags.push("--no-sandbox"); // Root can't have one.
  const browser = spawn(process.env.CHROME_PATH ?? "chromium", [...flags, `--user-data-dir=${profile}`], {
    stdio: ["ignore", "ignore", "pipe", "pipe", "pipe"],
  });
  // Chromium's helper processes can outlive it, and go on writing to the profile.
  // They share its stderr, so with that as a pipe, "close" waits for the last of them.
  browser.stderr.resume();
  const closed = once(browser, "close");

  try {
    await use(await openTab(browser, `http://127.0.0.1:${server.address().port}/`));
  } finally {
    browser.kill("SIGINT"); // On SIGTERM it leaves its temporary files behind.
    await closed;
    server.close();
    fs.rmSync(profile, { recursive: true });
  }
}

async function openTab(browser, home) {
  const waiting = new Map(); // By a call's id, or an event's name.
  const next = (key) => new Promise((resolve) => waiting.set(key, resolve));
  let unread = "", lastId = 0, sessionId;
  browser.stdio[4].setEncoding("utf8").on("data", (text) => {
    const messages = (unread + text).split("\0");
    unread = messages.pop();
    for (const message of messages.map((json) => JSON.parse(json))) {
      waiting.get(message.id ?? message.method)?.(message);
    }
  });

  async function send(method, params = {}) {
    browser.stdio[3].write(JSON.stringify({ id: ++lastId, method, params, sessionId }) + "\0");
    const { result, error } = await next(lastId);
    if (error || result.exceptionDetails) throw Error(JSON.stringify(error ?? result));
    return result;
  }

  // Runs a function in the page, and returns its result.
  async function run(code, ...values) {
    const expression = `(${code})(...${JSON.stringify(values)})`;
    const options = { expression, awaitPromise: true, returnByValue: true };
    return (await send("Runtime.evaluate", options)).result.value;
  }

  // Loads the example afresh.
  async function visit() {
    const loaded = next("Page.loadEventFired");
    await send("Storage.clearDataForOrigin", { origin: home, storageTypes: "local_storage" });
    await send("Page.navigate", { url: home });
    await loaded;
    await run(async () => {
      while (!document.querySelector("h1")) await new Promise(requestAnimationFrame);
    });
  }

  const { targetId } = await send("Target.createTarget", { url: "about:blank" });
  ({ sessionId } = await send("Target.attachToTarget", { targetId, flatten: true }));
  await send("Page.enable");
  return { send, run, visit };
}
