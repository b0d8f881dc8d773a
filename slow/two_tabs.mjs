#!/usr/bin/env node
// Two real tabs each add a sheet to a revision of 2,000 sheets and 1,301 names, a moment apart.
// Each sheet has to be kept, or named as lost, in both tabs and after a reload. Page tests can't
// show this, since their tabs take turns. It takes some minutes:
//
//     stet build && slow/two_tabs.mjs [milliseconds apart …]
import { spawn } from "node:child_process";
import { once } from "node:events";
import { existsSync, mkdtempSync, readFileSync, rmSync } from "node:fs";
import { createServer } from "node:http";
import { tmpdir } from "node:os";
import { extname, join } from "node:path";
import { setTimeout as sleep } from "node:timers/promises";

const site = process.env.SITE ?? "site/tmp/site";
const gaps = process.argv.length > 2 ? process.argv.slice(2).map(Number) : [0, 300, 1000, 2000];
const types = { ".html": "text/html", ".js": "text/javascript", ".css": "text/css" };

const server = createServer((request, reply) => {
  const file = join(site, request.url === "/" ? "index.html" : request.url);
  if (!existsSync(file)) return reply.writeHead(404).end();
  reply.writeHead(200, { "content-type": types[extname(file)] ?? "" }).end(readFileSync(file));
}).listen(0, "127.0.0.1");

const profile = mkdtempSync(join(tmpdir(), "two-tabs-"));
const flags = ["--headless", "--no-sandbox", "--remote-debugging-pipe", "--window-size=1280,900"];
const browser = spawn(process.env.CHROME_PATH ?? "chromium", [...flags, `--user-data-dir=${profile}`], {
  stdio: ["ignore", "ignore", "ignore", "pipe", "pipe"],
});
process.on("exit", () => browser.kill());
setTimeout(() => { throw new Error("This has taken 20 minutes."); }, 20 * 60_000).unref();

const waiting = new Map();
let unread = "", sent = 0;
browser.stdio[4].setEncoding("utf8").on("data", chunk => {
  const messages = (unread + chunk).split("\0");
  unread = messages.pop();
  for (const message of messages.map(it => JSON.parse(it))) waiting.get(message.id)?.(message);
});

async function send(method, params = {}, sessionId) {
  browser.stdio[3].write(JSON.stringify({ id: ++sent, method, params, sessionId }) + "\0");
  const { result, error } = await new Promise(resolve => waiting.set(sent, resolve));
  if (error) throw new Error(`${method}: ${error.message}`);
  return result;
}

async function openTab() {
  const url = `http://127.0.0.1:${server.address().port}/`;
  const { targetId } = await send("Target.createTarget", { url, newWindow: true });
  const { sessionId } = await send("Target.attachToTarget", { targetId, flatten: true });
  const ask = (method, params) => send(method, params, sessionId);
  const run = async expression =>
    (await ask("Runtime.evaluate", { expression, returnByValue: true })).result.value;
  const tab = {
    texts: selector => run(`[...document.querySelectorAll("${selector}")].map(it => it.textContent)`),
    type: text => ask("Input.insertText", { text }),
    press: point => Promise.all(["mousePressed", "mouseReleased"].map(type =>
      ask("Input.dispatchMouseEvent", { type, button: "left", clickCount: 1, ...point }))),
    click: async label => tab.press(await tab.find(label)),

    // Waits for a control to show, and gives its middle.
    async find(label) {
      for (;;) {
        await sleep(200);
        const box = await run(`[...document.querySelectorAll("button, [role=menuitem]")]
          .findLast(it => it.checkVisibility() && (it.ariaLabel ?? it.textContent) === "${label}")
          ?.getBoundingClientRect().toJSON()`);
        if (box) return { x: box.x + box.width / 2, y: box.y + box.height / 2 };
      }
    },

    async reload() {
      await ask("Page.reload");
      await sleep(1000);
      await tab.find("File");
    },
  };

  await tab.find("File");
  return tab;
}

// Waits until both tabs have been idle for two seconds.
async function settle(tabs) {
  for (let idle = 0; idle < 10; ) {
    const start = Date.now();
    await Promise.all([sleep(200), ...tabs.map(tab => tab.texts("h1"))]);
    idle = Date.now() - start < 300 ? idle + 1 : 0;
  }
}

async function importRows(tab, rows) {
  for (const label of ["File", "Import a table…"]) await tab.click(label);
  await tab.find("Preview");
  await tab.type(rows.join("\n"));
  for (const label of ["Preview", "Import"]) await tab.click(label);
  await settle([tab]);
}

const epithet = number => "sp" + [...`${number}`].map(digit => "abcdefghij"[digit]).join("");
const numbered = (count, row) => Array.from({ length: count }, (_, at) => row(at));

await once(server, "listening");
const first = await openTab();
for (const label of ["File", "Start an empty revision", "Start over"]) await first.click(label);
await importRows(first, ["label\tspecies", ...numbered(2000, at => `Roe ${at}\tArda ${epithet(at % 1000)}`)]);
await importRows(first, [
  "name\tauthor\tdate\ttype",
  "Arda\tRoe\t1800\tRoe 0",
  ...numbered(1300, at => `Arda ${epithet(at)}\tRoe\t${at < 1000 ? 1800 : 1900}\tRoe ${at}`),
]);

const tabs = [first, await openTab()];
for (const [round, gap] of gaps.entries()) {
  const labels = [`One ${round}`, `Two ${round}`], saves = [];
  for (const [at, tab] of tabs.entries()) {
    for (const label of ["Add", "A specimen…"]) await tab.click(label);
    saves.push(await tab.find("Save"));
    await tab.type(labels[at]);
  }

  await settle(tabs);
  await Promise.all([tabs[0].press(saves[0]), sleep(gap).then(() => tabs[1].press(saves[1]))]);

  const fates = new Set();
  for (const reloads of [false, true]) {
    if (reloads) await Promise.all(tabs.map(tab => tab.reload()));
    await settle(tabs);
    for (const tab of tabs) {
      const kept = await tab.texts(".unsorted .collector"), said = (await tab.texts(".lost")).join();
      fates.add(labels.map(label => {
        const isKept = kept.includes(label), isNamed = said.includes(`Add ${label} to`);
        if (isKept === isNamed) process.exitCode = 1;
        if (isKept) return isNamed ? "KEPT, BUT NAMED AS LOST" : "kept";
        return isNamed ? "named as lost" : "LOST WITHOUT A WORD";
      }).join(", "));
    }
  }

  if (fates.size > 1) process.exitCode = 1;
  console.log(`${gap} ms apart: ${[...fates].join(" | ")}`);
}

send("Browser.close");
await once(browser, "exit");
server.close();
rmSync(profile, { recursive: true, force: true, maxRetries: 5 });
