// Serves the built site on the loopback address, and opens it in Chromium.
import { spawn, spawnSync } from "node:child_process";
import { once } from "node:events";
import { mkdtemp, readFile, rm } from "node:fs/promises";
import { createServer } from "node:http";
import { tmpdir } from "node:os";
import { extname, join } from "node:path";
import { readPng } from "./png.mjs";

const types = { ".html": "text/html", ".css": "text/css", ".js": "text/javascript" };

async function serve(folder) {
  const server = createServer(async (request, reply) => {
    const { pathname } = new URL(request.url, "http://127.0.0.1");
    const file = pathname === "/" ? "index.html" : pathname;
    const body = await readFile(join(folder, file)).catch(() => null);
    reply.writeHead(body ? 200 : 404, { "content-type": types[extname(file)] ?? "text/plain" });
    reply.end(body);
  });

  await once(server.listen(0, "127.0.0.1"), "listening");
  return server;
}

// It's looked for as `stet test` does, and loses its sandbox only where that does too.
function launch(profile) {
  const { CHROME, CHROME_PATH, STET_NO_BROWSER_SANDBOX } = process.env;
  const program = [CHROME, CHROME_PATH, "chromium", "chromium-browser", "google-chrome"]
    .find((name) => name && spawnSync(name, ["--version"]).status === 0);
  if (!program) throw new Error("Chromium isn't on the PATH.");

  const flags = [
    "--headless", "--remote-debugging-pipe", `--user-data-dir=${profile}`, "--hide-scrollbars",
    "--disable-background-networking", "--disable-dev-shm-usage", "--disable-lcd-text",
    ...(STET_NO_BROWSER_SANDBOX === "1" ? ["--no-sandbox"] : []),
  ];

  // It gets a process group of its own, so that a crash can take all of it at once.
  const stdio = ["ignore", "ignore", "ignore", "pipe", "pipe"];
  return spawn(program, flags, { stdio, detached: true });
}

// Chromium's messages are JSON, with a zero byte after each.
function connect(browser) {
  const waiting = new Map();
  let lastId = 0, unread = "";
  browser.stdio[4].setEncoding("utf8").on("data", (text) => {
    const messages = text.split("\0");
    messages[0] = unread + messages[0];
    unread = messages.pop();
    for (const reply of messages.map((it) => JSON.parse(it))) waiting.get(reply.id)?.(reply);
  });

  browser.on("exit", () => waiting.forEach((answer) => answer({ error: { message: "it quit" } })));
  return async (method, params = {}, sessionId) => {
    const id = ++lastId;
    browser.stdio[3].write(JSON.stringify({ id, method, params, sessionId }) + "\0");
    const { result, error } = await new Promise((answer) => waiting.set(id, answer));
    waiting.delete(id);
    if (error) throw new Error(`${method}: ${error.message}`);
    return result;
  };
}

export async function openTab() {
  const profile = await mkdtemp(join(tmpdir(), "creature-book-"));
  return openIn(profile, await serve(process.env.SITE));
}

// Opens the page in a browser that's this test's alone, and closes it when the test ends.
export async function openPageFor(test) {
  const tab = await openTab();
  test.after(() => tab.close());
  await tab.load();
  return tab;
}

async function openIn(profile, server) {
  const browser = launch(profile), ask = connect(browser);
  const { targetId } = await ask("Target.createTarget", { url: "about:blank" });
  const { sessionId } = await ask("Target.attachToTarget", { targetId, flatten: true });
  const send = (method, params) => ask(method, params, sessionId);

  // Runs a function in the page.
  async function run(code, ...values) {
    const { result, exceptionDetails } = await send("Runtime.evaluate", {
      expression: `(${code})(...${JSON.stringify(values)})`,
      awaitPromise: true,
      returnByValue: true,
    });

    if (exceptionDetails) throw new Error(exceptionDetails.exception.description);
    return result.value;
  }

  const nextFrame = () => run(() => new Promise((done) => requestAnimationFrame(() => done())));

  return {
    send,
    run,
    async load() {
      await send("Page.navigate", { url: `http://127.0.0.1:${server.address().port}/` });
      const deadline = Date.now() + 60_000;
      while (await run(() => document.querySelector(".open-book") === null)) {
        if (Date.now() > deadline) throw new Error("The page didn't open.");
        await nextFrame();
      }
    },
    async click(...labels) {
      for (const label of labels) {
        await run((label) => {
          [...document.querySelectorAll("button, label, [role=tab]")]
            .find((it) => (it.ariaLabel ?? it.textContent.trim()) === label)
            .click();
        }, label);

        await nextFrame();
      }
    },
    async resize({ width, height }) {
      await send("Emulation.setDeviceMetricsOverride", {
        width, height, deviceScaleFactor: 1, mobile: false,
      });
    },
    async setPrinting(isPrinting) {
      await send("Emulation.setEmulatedMedia", { media: isPrinting ? "print" : "" });
    },
    // The pixels of one area of the page, with some styles added while the picture is taken.
    async photograph(clip, styles) {
      await run((styles) => {
        document.adoptedStyleSheets = [new CSSStyleSheet()];
        document.adoptedStyleSheets[0].replaceSync(styles);
      }, styles);

      const { data } = await send("Page.captureScreenshot", {
        clip, captureBeyondViewport: true, optimizeForSpeed: true,
      });

      await run(() => { document.adoptedStyleSheets = []; });
      return readPng(Buffer.from(data, "base64"));
    },
    // Kills the browser, and gives a tab in the one that's started next.
    async crash() {
      process.kill(-browser.pid, "SIGKILL");
      await once(browser, "exit");
      return openIn(profile, server);
    },
    async close() {
      server.close();
      await Promise.all([once(browser, "exit"), ask("Browser.close").catch(() => {})]);
      await rm(profile, { recursive: true, force: true, maxRetries: 10 });
    },
  };
}
