// Opens the built site in Chromium, for the scripts beside this file. They check what a page test
// can't ask about: the colors on the screen, the whole of the markup at once, a moving picture,
// scroll bars that take up room, and other keyboards.
import { spawn } from "node:child_process";
import { once } from "node:events";
import { mkdtemp, readFile, rm } from "node:fs/promises";
import { createServer } from "node:http";
import { tmpdir } from "node:os";
import { extname, join } from "node:path";

const longestRun = 8 * 60 * 1000;

const types = {
  ".html": "text/html",
  ".js": "text/javascript",
  ".css": "text/css",
  ".svg": "image/svg+xml",
};

async function serve(folder) {
  const server = createServer(async (request, response) => {
    const { pathname } = new URL(request.url, "http://127.0.0.1");
    const file = join(folder, pathname === "/" ? "index.html" : pathname);
    const body = await readFile(file).catch(() => null);
    response.writeHead(body ? 200 : 404, { "content-type": types[extname(file)] ?? "text/plain" });
    response.end(body);
  });
  await once(server.listen(0, "127.0.0.1"), "listening");
  return server;
}

// Chromium takes commands on descriptor 3 and answers on 4, as JSON that ends in a zero byte.
function launch(profile) {
  const flags = ["--headless", "--remote-debugging-pipe", "--disable-background-networking"];
  if (process.env.STET_NO_BROWSER_SANDBOX === "1") flags.push("--no-sandbox");
  const program = process.env.CHROME_PATH ?? "chromium";
  const child = spawn(program, [...flags, `--user-data-dir=${profile}`], {
    stdio: ["ignore", "ignore", "ignore", "pipe", "pipe"],
    timeout: longestRun,
  });
  const closed = once(child, "close");

  let unread = "", sent = 0;
  child.stdio[4].setEncoding("utf8").on("data", text => {
    const messages = (unread + text).split("\0");
    unread = messages.pop();
    for (const message of messages.map(json => JSON.parse(json))) {
      child.emit(message.method ?? `answer ${message.id}`, message);
    }
  });

  async function next(name) {
    const stopped = closed.then(() => Promise.reject(new Error("Chromium stopped")));
    return (await Promise.race([once(child, name), stopped]))[0];
  }

  async function send(method, params, sessionId) {
    child.stdio[3].write(JSON.stringify({ id: ++sent, method, params, sessionId }) + "\0");
    const { result, error } = await next(`answer ${sent}`);
    if (error) throw new Error(`${method}: ${error.message}`);
    return result;
  }

  return { next, send, stop: () => (child.kill(), closed) };
}

// This runs in the page, and leaves helpers there for the functions that `tab.run` is given.
function addHelpers() {
  window.all = selector => [...document.querySelectorAll(selector)];
  window.nextFrame = () => new Promise(requestAnimationFrame);
  window.slider = () => all("[aria-label='Time of morning']")[0];
  window.boxOf = selector => all(selector)[0].getBoundingClientRect().toJSON();
  window.isInWindow = box => box.left >= 0 && box.right <= innerWidth
    && box.top >= 0 && box.bottom <= innerHeight;
  window.overlap = (a, b) => Math.min(a.right, b.right) - Math.max(a.left, b.left) > 0.5
    && Math.min(a.bottom, b.bottom) - Math.max(a.top, b.top) > 0.5;

  // Painting the print takes most of the time, and it has no say in the layout.
  window.hidePrint = () => void (all(".print")[0].style.display = "none");

  // This waits for the markup to change, but not for it to be painted, which takes far longer.
  window.markupChanged = () => scheduler.postTask(() => {}, { priority: "user-blocking" });

  // Scrolling, hovering and the page's observers each answer a frame after the last.
  window.settle = async () => {
    for (let frame = 0; frame < 4; frame++) await nextFrame();
  };

  // No pointer makes this click, so it's like a screen reader's.
  window.click = element => element.dispatchEvent(new MouseEvent("click", { bubbles: true }));

  window.press = async name => {
    const isNamed = button => (button.ariaLabel ?? button.textContent) === name;
    const button = all("button, [role=button]").find(isNamed);
    if (!button) throw new Error(`there's no button called ${name}`);
    click(button);
    await nextFrame();
  };

  window.scrub = async time => {
    slider().value = time;
    for (const name of ["input", "change"]) {
      slider().dispatchEvent(new Event(name, { bubbles: true }));
    }
    await markupChanged();
    const shown = () => parseFloat(all(".poured")[0].getAttribute("width")) / 100 * slider().max;
    while (Math.round(shown()) !== time) await nextFrame();
  };
}

async function stopAtDawn() {
  while (all("[aria-label=Pause]").length === 0) await nextFrame();
  await press("Pause");
  await scrub(0);
}

export async function withTab(steps) {
  const server = await serve(process.env.SITE);
  const profile = await mkdtemp(join(tmpdir(), "milk-"));
  const browser = launch(profile);
  try {
    const { targetId } = await browser.send("Target.createTarget", { url: "about:blank" });
    const { sessionId } = await browser.send("Target.attachToTarget", { targetId, flatten: true });
    const send = (method, params) => browser.send(method, params, sessionId);
    await resize(1600, 1000);
    await send("Page.enable");

    // A touch screen has larger buttons, and its scroll bars take up no room.
    async function resize(width, height, isTouch = false) {
      const screen = { width, height, deviceScaleFactor: 1, mobile: isTouch };
      await send("Emulation.setDeviceMetricsOverride", screen);
      await send("Emulation.setTouchEmulationEnabled", { enabled: isTouch });
    }

    // Calls a function in the page, where it can't see any of the script's own names.
    async function run(code, ...values) {
      const { result, exceptionDetails } = await send("Runtime.evaluate", {
        expression: `(${code})(...${JSON.stringify(values)})`,
        awaitPromise: true,
        returnByValue: true,
      });
      if (exceptionDetails) throw new Error(exceptionDetails.exception.description);
      return result.value;
    }

    // Loads a morning, and stops it at dawn.
    async function open(seed, scheme = "light") {
      const features = [{ name: "prefers-color-scheme", value: scheme }];
      await send("Emulation.setEmulatedMedia", { features });
      const url = `http://127.0.0.1:${server.address().port}/?seed=${seed}`;
      await Promise.all([browser.next("Page.loadEventFired"), send("Page.navigate", { url })]);
      await run(addHelpers);
      await run(stopAtDawn);
    }

    // Takes a screenshot, which functions in the page can then read with `colorAt(x, y)`.
    async function photograph() {
      const { data } = await send("Page.captureScreenshot", { optimizeForSpeed: true });
      await run(async png => {
        const bytes = Uint8Array.from(atob(png), letter => letter.charCodeAt(0));
        const picture = await createImageBitmap(new Blob([bytes]));
        const canvas = new OffscreenCanvas(picture.width, picture.height).getContext("2d");
        canvas.drawImage(picture, 0, 0);
        const pixels = canvas.getImageData(0, 0, picture.width, picture.height).data;
        window.colorAt = (x, y) => {
          const at = 4 * (Math.floor(y) * picture.width + Math.floor(x));
          return [...pixels.subarray(at, at + 3)];
        };
      }, data);
    }

    // This is a real key, unlike an event that's made in the page, so it moves the focus.
    async function pressKey(key) {
      for (const type of ["keyDown", "keyUp"]) await send("Input.dispatchKeyEvent", { type, ...key });
    }

    // This is a real mouse, which stays where it's put while the page changes under it.
    async function pointAt(x, y) {
      await send("Input.dispatchMouseEvent", { type: "mouseMoved", x, y });
      await run(() => settle());
    }

    await steps({ run, open, resize, photograph, pressKey, pointAt });
  } finally {
    await browser.stop();
    server.close();
    await rm(profile, { recursive: true, force: true, maxRetries: 10 });
  }
}
