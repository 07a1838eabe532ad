// Serves the built site to a real Chromium, for what a page test can't do or see.
import { spawn, spawnSync } from "node:child_process";
import { once } from "node:events";
import { existsSync, mkdtempSync, readFileSync, rmSync, writeFileSync } from "node:fs";
import { createServer } from "node:http";
import { tmpdir } from "node:os";
import { extname, join } from "node:path";
import { setTimeout as sleep } from "node:timers/promises";

export { sleep };

const program = process.env.CHROME_PATH ?? "chromium";
if (spawnSync(program, ["--version"]).status !== 0) {
  writeFileSync(process.env.SKIP_FILE, "There's no Chromium.");
  process.exit(0);
}

const types = { ".html": "text/html", ".js": "text/javascript", ".css": "text/css" };
const server = createServer((request, response) => {
  const path = new URL(request.url, "http://localhost").pathname;
  const file = join(process.env.SITE, path === "/" ? "index.html" : path);
  if (!existsSync(file)) return response.writeHead(404).end();
  response.writeHead(200, { "content-type": types[extname(file)] ?? "" }).end(readFileSync(file));
});
await once(server.listen(0, "127.0.0.1"), "listening");

const profiles = mkdtempSync(join(tmpdir(), "twins-"));
const running = new Set();
process.on("exit", () => {
  for (const child of running) process.kill(-child.pid, "SIGKILL");
  rmSync(profiles, { recursive: true, force: true, maxRetries: 10 });
});
setTimeout(() => {
  throw new Error("the script took over five minutes");
}, 300_000);

// Opens the page. Browsers with the same profile share their storage.
export async function visit(profile, flags = []) {
  const child = spawn(
    program,
    [
      "--headless",
      "--remote-debugging-pipe",
      "--window-size=1280,1300",
      `--user-data-dir=${join(profiles, profile)}`,
      ...(process.getuid() === 0 ? ["--no-sandbox"] : []),
      ...flags,
    ],
    { detached: true, stdio: ["ignore", "ignore", "ignore", "pipe", "pipe"] },
  );
  running.add(child);

  const waiting = new Map();
  let lastId = 0, unread = "", sessionId;
  child.stdio[4].on("error", () => {}); // Killing the browser resets the pipe.
  child.stdio[4].setEncoding("utf8").on("data", (text) => {
    const messages = (unread + text).split("\0");
    unread = messages.pop();
    for (const reply of messages.map((message) => JSON.parse(message))) waiting.get(reply.id)?.(reply);
  });

  async function send(method, params = {}) {
    const id = ++lastId;
    child.stdio[3].write(JSON.stringify({ id, method, params, sessionId }) + "\0");
    const reply = await new Promise((resolve) => waiting.set(id, resolve));
    const problem = reply.error ?? reply.result.exceptionDetails;
    if (problem) throw new Error(`${method}: ${JSON.stringify(problem)}`);
    return reply.result;
  }

  const page = {
    send,
    async read(expression) {
      return (await send("Runtime.evaluate", { expression, returnByValue: true })).result.value;
    },
    texts: (selector) => page.read(`[...${all(selector)}].map(it => it.textContent.trim())`),
    async until(selector, text = "") {
      for (let tries = 0; tries < 1200; tries++) {
        if ((await page.texts(selector)).some((shown) => shown.includes(text))) return;
        await sleep(50);
      }
      throw new Error(`${selector} never showed "${text}"`);
    },
    click: (label) =>
      page.read(`[...${all("button")}]
        .find(it => (it.ariaLabel ?? it.textContent).trim().startsWith("${label}")).click()`),
    async play(tint, keys) {
      await page.read(`${all(`[aria-label="${tint} piece"]`)}[0].focus()`);
      for (const word of keys.split(" ")) {
        const key = word.length === 1 ? word : `Arrow${word[0].toUpperCase()}${word.slice(1)}`;
        for (const type of ["keyDown", "keyUp"]) await send("Input.dispatchKeyEvent", { type, key });
      }
    },
    async kill() {
      running.delete(child);
      process.kill(-child.pid, "SIGKILL");
      await once(child, "exit");
    },
  };

  const { targetId } = await send("Target.createTarget", { url: "about:blank" });
  ({ sessionId } = await send("Target.attachToTarget", { targetId, flatten: true }));
  await send("Page.navigate", { url: `http://127.0.0.1:${server.address().port}/` });
  await page.until(".piece");
  return page;
}

const all = (selector) => `document.querySelectorAll(${JSON.stringify(selector)})`;
