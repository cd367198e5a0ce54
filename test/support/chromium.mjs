// Opens the built site in Chromium, for what Stet's own page tests can't set up.
import { spawn, spawnSync } from "node:child_process";
import { once } from "node:events";
import { mkdtempSync, readFileSync, rmSync } from "node:fs";
import { createServer } from "node:http";
import { tmpdir } from "node:os";
import { extname, join } from "node:path";

const types = { ".html": "text/html", ".js": "text/javascript", ".css": "text/css", ".svg": "image/svg+xml" };

function serveSite() {
  return createServer((request, response) => {
    const path = new URL(request.url, "http://site").pathname.replace(/\/$/, "/index.html");
    try {
      const body = readFileSync(join(process.env.SITE, path));
      response.writeHead(200, { "content-type": types[extname(path)] ?? "text/plain" }).end(body);
    } catch {
      response.writeHead(404).end();
    }
  }).listen(0, "127.0.0.1");
}

function findChromium() {
  const names = [process.env.CHROME, process.env.CHROME_PATH, "chromium", "chrome-headless-shell", "google-chrome"];
  const found = names.find((name) => name && spawnSync(name, ["--version"]).status === 0);
  if (!found) throw new Error("Chromium wasn't found. Set CHROME_PATH.");
  return found;
}

// Chromium's DevTools protocol, over a pipe. Each message ends with a zero byte.
function connect(browser) {
  const waiting = new Map();
  let unread = "";
  let lastId = 0;
  browser.stdio[4].setEncoding("utf8").on("data", (text) => {
    const messages = (unread + text).split("\0");
    unread = messages.pop();
    for (const message of messages.map((it) => JSON.parse(it))) waiting.get(message.id)?.(message);
  });

  return (method, params = {}, sessionId) =>
    new Promise((resolve, reject) => {
      waiting.set(++lastId, ({ result, error }) => (error ? reject(new Error(error.message)) : resolve(result)));
      browser.stdio[3].write(JSON.stringify({ id: lastId, method, params, sessionId }) + "\0");
    });
}

// Passes `use` a tab that's open on this farm. Its `run` calls a function in the page.
export async function withFarm(farm, use) {
  const profile = mkdtempSync(join(tmpdir(), "pup-"));
  const flags = ["--headless", "--remote-debugging-pipe", "--window-size=1280,1000", `--user-data-dir=${profile}`];

  // Chromium's own sandbox can't start as root.
  if (process.getuid() === 0) flags.push("--no-sandbox");
  const browser = spawn(findChromium(), flags, { stdio: ["ignore", "ignore", "ignore", "pipe", "pipe"], timeout: 300_000 });
  const closed = once(browser, "close");
  const server = serveSite().unref();
  const send = connect(browser);
  try {
    const { targetId } = await send("Target.createTarget", { url: "about:blank" });
    const { sessionId } = await send("Target.attachToTarget", { targetId, flatten: true });
    const tab = {
      send: (method, params) => send(method, params, sessionId),
      async run(code, ...args) {
        const expression = `(${code})(...${JSON.stringify(args)})`;
        const reply = await tab.send("Runtime.evaluate", { expression, awaitPromise: true, returnByValue: true });
        if (reply.exceptionDetails) throw new Error(reply.exceptionDetails.exception.description);
        return reply.result.value;
      },
    };

    const source = `localStorage.setItem("farm", ${JSON.stringify(JSON.stringify(farm))})`;
    await tab.send("Page.enable");
    await tab.send("Page.addScriptToEvaluateOnNewDocument", { source });
    await tab.send("Page.navigate", { url: `http://127.0.0.1:${server.address().port}/` });
    await use(tab);
  } finally {
    send("Browser.close");
    await closed;
    rmSync(profile, { recursive: true, force: true, maxRetries: 5 });
  }
}
