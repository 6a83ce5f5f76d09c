// Opens the built site in Chromium on March 1, 2027, and prints grids on Letter paper.
import { spawn } from "node:child_process";
import { once } from "node:events";
import fs from "node:fs";
import http from "node:http";
import os from "node:os";
import path from "node:path";

const types = { ".html": "text/html", ".js": "text/javascript", ".css": "text/css" };

const setClock = `{
  const offset = new Date(2027, 2, 1, 9) - Date.now(), now = Date.now;
  Date.now = () => now() + offset;
}`;

// Calls `work` with a function that takes a backup and a window's width, and gives a PDF.
export async function withPrinter(site, work) {
  const server = http.createServer((request, response) => {
    const file = path.join(site, request.url === "/" ? "index.html" : request.url);
    if (!fs.existsSync(file)) return response.writeHead(404).end();
    response.writeHead(200, { "content-type": types[path.extname(file)] ?? "text/plain" });
    response.end(fs.readFileSync(file));
  });
  await once(server.listen(0, "127.0.0.1").unref(), "listening");

  // It opens only this site, and Chromium's sandbox can't start in a container.
  const profile = fs.mkdtempSync(path.join(os.tmpdir(), "printer-"));
  const browser = spawn(
    process.env.CHROME_PATH ?? process.env.CHROME ?? "chromium",
    ["--headless", "--no-sandbox", "--remote-debugging-pipe", `--user-data-dir=${profile}`],
    { stdio: ["ignore", "ignore", "ignore", "pipe", "pipe"], timeout: 300_000 },
  );
  const send = connect(browser);
  try {
    const url = `http://127.0.0.1:${server.address().port}/`;
    await work((backup, width = 1440) => print(send, url, backup, width));
  } finally {
    send("Browser.close");
    await once(browser, "close");
    server.close();
    fs.rmSync(profile, { recursive: true, force: true, maxRetries: 5 });
  }
}

// Gives a function that sends one command of the DevTools protocol, and waits for its result.
function connect(browser) {
  const waiting = [];
  let unread = "";
  browser.stdio[4].setEncoding("utf8").on("data", (text) => {
    const messages = (unread + text).split("\0");
    unread = messages.pop();
    for (const message of messages.map((it) => JSON.parse(it))) waiting[message.id]?.(message);
  });

  return (method, params, sessionId) => new Promise((resolve, reject) => {
    const id = waiting.length;
    waiting.push(({ result, error }) => error ? reject(new Error(error.message)) : resolve(result));
    browser.stdio[3].write(JSON.stringify({ id, method, params, sessionId }) + "\0");
  });
}

async function print(send, url, backup, width) {
  const { browserContextId } = await send("Target.createBrowserContext");
  const { targetId } = await send("Target.createTarget", { url: "about:blank", browserContextId });
  const { sessionId } = await send("Target.attachToTarget", { targetId, flatten: true });
  const tab = (method, params) => send(method, params, sessionId);

  await tab("Page.enable");
  await tab("Page.addScriptToEvaluateOnNewDocument", { source: setClock });
  await tab("Emulation.setDeviceMetricsOverride", {
    width, height: 900, deviceScaleFactor: 1, mobile: false,
  });
  await tab("Page.navigate", { url });
  const { exceptionDetails } = await tab("Runtime.evaluate", {
    expression: `(${openBackup})(${JSON.stringify(backup)})`,
    awaitPromise: true,
  });
  if (exceptionDetails) throw new Error(exceptionDetails.exception.description);

  const { data } = await tab("Page.printToPDF", { preferCSSPageSize: true });
  await send("Target.disposeBrowserContext", { browserContextId });
  return Buffer.from(data, "base64");
}

// This runs in the page.
async function openBackup(backup) {
  async function until(find) {
    while (!find()) await new Promise((resolve) => setTimeout(resolve, 50));
    return find();
  }

  const field = await until(() => document.querySelector("input[type=file]"));
  const chosen = new DataTransfer();
  chosen.items.add(new File([JSON.stringify(backup)], "grid.json", { type: "application/json" }));
  field.files = chosen.files;
  field.dispatchEvent(new Event("change", { bubbles: true }));

  const buttons = () => [...document.querySelectorAll("dialog button")];
  (await until(() => buttons().find((it) => it.textContent === "Replace"))).click();
  await until(() => buttons().length === 0);
}
