// Opens one tab in a headless Chromium, for a script that needs the built page at its real speed.
import { spawn, spawnSync } from "node:child_process";
import { once } from "node:events";
import { setTimeout as sleep } from "node:timers/promises";

const { CHROME, CHROME_PATH } = process.env;
const names = [CHROME, CHROME_PATH, "chromium", "chromium-browser", "google-chrome"];
export const chromium = names.find(name => name && spawnSync(name, ["--version"]).status === 0);

// Calls `use` with the tab, and fails if the page throws or logs an error meanwhile.
export async function withTab(use) {
  const flags = ["--headless", "--remote-debugging-pipe", "--user-data-dir=chromium-profile"];
  if (process.env.STET_NO_BROWSER_SANDBOX) flags.push("--no-sandbox");
  const browser = spawn(chromium, flags, { stdio: ["ignore", "ignore", "ignore", "pipe", "pipe"] });
  const stopped = once(browser, "exit");
  const events = [];
  const send = connect(browser, stopped, events);
  try {
    const { targetId } = await send("Target.createTarget", { url: "about:blank" });
    const { sessionId } = await send("Target.attachToTarget", { targetId, flatten: true });
    await send("Runtime.enable", {}, sessionId);
    await send("Network.enable", {}, sessionId);
    await use(tabOf((method, params) => send(method, params, sessionId), events));

    const errors = events.filter(({ method, params }) =>
      method === "Runtime.exceptionThrown" || params.type === "error");
    if (errors.length > 0) throw new Error(`the page had errors: ${JSON.stringify(errors)}`);
  } finally {
    browser.kill();
    await stopped;
  }
}

// Chromium reads commands from one pipe and answers on another, in JSON that ends with a zero byte.
function connect(browser, stopped, events) {
  const waiting = new Map();
  let unread = "";
  browser.stdio[4].setEncoding("utf8").on("data", piece => {
    const messages = (unread + piece).split("\0");
    unread = messages.pop();
    for (const message of messages.map(text => JSON.parse(text))) {
      if (message.id) waiting.get(message.id)(message);
      else events.push(message);
    }
  });

  return async (method, params, sessionId) => {
    const id = waiting.size + 1;
    const answered = new Promise(resolve => waiting.set(id, resolve));
    browser.stdio[3].write(`${JSON.stringify({ id, method, params, sessionId })}\0`);
    const gone = stopped.then(() => ({ error: "Chromium stopped" }));
    const { result, error } = await Promise.race([answered, gone]);
    if (error) throw new Error(`${method}: ${JSON.stringify(error)}`);
    return result;
  };
}

function tabOf(send, events) {
  async function evaluate(expression) {
    const params = { expression, returnByValue: true, awaitPromise: true };
    const answer = await send("Runtime.evaluate", params);
    if (answer.exceptionDetails) throw new Error(`${expression}: ${answer.result.description}`);
    return answer.result.value;
  }

  async function waitUntil(what, isTrue) {
    const deadline = Date.now() + 60_000;
    while (!(await isTrue())) {
      if (Date.now() > deadline) {
        const shown = await evaluate("document.body.innerText.slice(0, 500)");
        throw new Error(`gave up waiting for ${what}. The page begins: ${shown}`);
      }

      await sleep(20);
    }
  }

  const all = selector => `[...document.querySelectorAll(${JSON.stringify(selector)})]`;
  const texts = selector => evaluate(`${all(selector)}.map(element => element.textContent.trim())`);
  return {
    texts,
    setCookie: (url, name, value) => send("Network.setCookie", { url, name, value }),
    click: selector => evaluate(`${all(selector)}[0].click()`),
    clickText: (selector, text) => evaluate(
      `${all(selector)}.find(it => it.textContent.trim() === ${JSON.stringify(text)}).click()`),

    async type(selector, text) {
      await evaluate(`${all(selector)}[0].focus()`);
      await send("Input.insertText", { text });
    },

    // The server draws a screen first, and a press can be lost until the page's script has taken
    // over. It has by the time that it calls the server.
    async visit(url) {
      const { loaderId } = await send("Page.navigate", { url });
      await waitUntil("the page's script", () => events.some(({ params }) =>
        params.loaderId === loaderId && params.request?.url.includes("/_calls/")));
    },

    // Returns once such an element has this text, and has been painted.
    async waitFor(selector, text) {
      const isShown = async () => (await texts(selector)).includes(text);
      await waitUntil(`"${text}" in ${selector}`, isShown);
      await evaluate("new Promise(done => requestAnimationFrame(() => setTimeout(done)))");
    },
  };
}
