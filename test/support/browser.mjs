// Plays the built site in Chromium, with its canvases on a GPU that can be crashed. A page test
// can't do that, since `lose_gpu` leaves a 2D canvas alone.
import { spawn } from "node:child_process";
import { once } from "node:events";
import fs from "node:fs";
import http from "node:http";
import os from "node:os";
import path from "node:path";
import { setTimeout as sleep } from "node:timers/promises";

const types = { ".html": "text/html", ".js": "text/javascript", ".css": "text/css" };

const flags = [
  "--headless",
  "--remote-debugging-pipe",
  "--window-size=1280,900",
  "--use-gl=angle",
  "--use-angle=swiftshader",
  "--enable-unsafe-swiftshader",
  "--ignore-gpu-blocklist",
  "--enable-gpu-rasterization",
  "--disable-gpu-process-crash-limit",
  // This turns multisampling off. With it, the shade of the hull's tiny dots on the chart depends
  // on where the GPU breaks off its work, so two paintings of one chart can be 3.6 in 255 apart.
  "--msaa_is_slow",
  // Root can't have Chromium's sandbox.
  ...(process.getuid?.() === 0 ? ["--no-sandbox"] : []),
];

function serve(site) {
  return http.createServer((request, response) => {
    const file = path.join(site, request.url === "/" ? "index.html" : request.url);
    if (!fs.existsSync(file)) return response.writeHead(404).end();
    response.writeHead(200, { "content-type": types[path.extname(file)] ?? "text/plain" });
    response.end(fs.readFileSync(file));
  });
}

// Returns a function that sends a DevTools command.
function connect(chromium) {
  const waiting = new Map();
  let lastId = 0, unread = "";
  chromium.stdio[4].setEncoding("utf8").on("data", (text) => {
    const messages = (unread + text).split("\0");
    unread = messages.pop();
    for (const reply of messages.map((it) => JSON.parse(it))) waiting.get(reply.id)?.(reply);
  });

  return async (method, params = {}, sessionId) => {
    const id = ++lastId;
    chromium.stdio[3].write(JSON.stringify({ id, method, params, sessionId }) + "\0");
    const { result, error } = await new Promise((resolve) => waiting.set(id, resolve));
    if (error) throw new Error(`${method}: ${error.message}`);
    return result;
  };
}

// If it gives up, `explain` can add what it last saw.
export async function until(what, condition, explain = () => "") {
  for (const end = Date.now() + 60_000; Date.now() < end; await sleep(100)) {
    if (await condition()) return;
  }

  throw new Error(`Gave up waiting until ${what}. ${explain()}`);
}

// Calls `play` with a new player's tab, and then stops the browser.
export async function withGame(play) {
  const folder = fs.mkdtempSync(path.join(os.tmpdir(), "seabed-"));
  const server = serve(process.env.SITE).listen(0, "127.0.0.1");
  const chromium = spawn(
    process.env.CHROME_PATH ?? "chromium",
    [...flags, `--user-data-dir=${folder}/profile`],
    { stdio: ["ignore", "ignore", "ignore", "pipe", "pipe"] },
  );

  const send = connect(chromium);
  try {
    const downloads = fs.mkdtempSync(path.join(folder, "downloads-"));
    await send("Browser.setDownloadBehavior", { behavior: "allow", downloadPath: downloads });
    const { targetId } = await send("Target.createTarget", { url: "about:blank" });
    const { sessionId } = await send("Target.attachToTarget", { targetId, flatten: true });
    const url = `http://127.0.0.1:${server.address().port}/`;
    const load = () => send("Page.navigate", { url }, sessionId);
    await load();

    // Calls a function in the page.
    async function run(code, ...values) {
      const expression = `(${code})(...${JSON.stringify(values)})`;
      const options = { expression, returnByValue: true, awaitPromise: true };
      const { result, exceptionDetails } = await send("Runtime.evaluate", options, sessionId);
      if (exceptionDetails) throw new Error(result.description);
      return result.value;
    }

    await play({
      run,
      reload: load,
      crashGpu: () => send("Browser.crashGpuProcess"),

      click: (label) => until(`"${label}" can be pressed`, () => run((label) => {
        const button = [...document.querySelectorAll("button:enabled")]
          .find((it) => (it.ariaLabel ?? it.textContent) === label);
        button?.click();
        return button !== undefined;
      }, label)),

      // Waits for a picture to be saved, and takes it away. It's given in base 64.
      async takeDownload() {
        const find = () => fs.readdirSync(downloads).find((name) => name.endsWith(".png"));
        await until("a picture is saved", find);
        const file = path.join(downloads, find());
        const picture = fs.readFileSync(file, "base64");
        fs.rmSync(file);
        return picture;
      },
    });
  } finally {
    send("Browser.close");
    await once(chromium, "exit");
    server.close();
    server.closeAllConnections();
    fs.rmSync(folder, { recursive: true, force: true, maxRetries: 5 });
  }
}
