#!/usr/bin/env node
// Prints the built page's sheets to PDF, and checks that each machine has one page to itself.
// A page test can't, since it gets the print styles but is never split into sheets of paper.
import assert from "node:assert/strict";
import { spawn } from "node:child_process";
import { once } from "node:events";
import { existsSync, mkdtempSync, readFileSync, rmSync } from "node:fs";
import { createServer } from "node:http";
import { tmpdir } from "node:os";
import { delimiter, extname, join } from "node:path";
import { setTimeout as sleep } from "node:timers/promises";

const papers = {
  A4: { paperWidth: 8.27, paperHeight: 11.69 },
  Letter: { paperWidth: 8.5, paperHeight: 11 },
};

async function serve(folder) {
  const types = { ".html": "text/html", ".css": "text/css", ".js": "text/javascript" };
  const server = createServer((request, response) => {
    const path = new URL(request.url, "http://localhost").pathname;
    const file = join(folder, path === "/" ? "index.html" : path);
    if (!existsSync(file)) return response.writeHead(404).end();
    response.setHeader("content-type", types[extname(file)] ?? "application/octet-stream");
    response.end(readFileSync(file));
  });
  await once(server.listen(0, "127.0.0.1"), "listening");
  return server;
}

function findChromium() {
  const { CHROME, CHROME_PATH, PATH } = process.env;
  const onPath = PATH.split(delimiter).flatMap((folder) =>
    ["chromium", "chromium-browser", "google-chrome"].map((name) => join(folder, name)),
  );
  return CHROME || CHROME_PATH || onPath.find(existsSync) || assert.fail("Chromium wasn't found");
}

// Talks to Chromium by its DevTools protocol, in which each message is JSON and then a zero byte.
async function openTab(chromium) {
  const waiting = [];
  let unread = "";
  chromium.stdio[4].setEncoding("utf8").on("data", (text) => {
    const messages = (unread + text).split("\0");
    unread = messages.pop();
    for (const { id, result, error } of messages.map((message) => JSON.parse(message))) {
      if (error) waiting[id].reject(new Error(error.message));
      else waiting[id]?.resolve(result);
    }
  });
  chromium.on("exit", () => waiting.forEach((call) => call.reject(new Error("Chromium ended"))));

  const send = (method, params, sessionId) =>
    new Promise((resolve, reject) => {
      const id = waiting.push({ resolve, reject }) - 1;
      chromium.stdio[3].write(JSON.stringify({ id, method, params, sessionId }) + "\0");
    });

  const { targetId } = await send("Target.createTarget", { url: "about:blank" });
  const { sessionId } = await send("Target.attachToTarget", { targetId, flatten: true });
  return (method, params) => send(method, params, sessionId);
}

// Runs a function in the page, and returns its answer.
async function run(tab, code, ...values) {
  const expression = `(${code})(...${JSON.stringify(values)})`;
  const answer = await tab("Runtime.evaluate", { expression, returnByValue: true });
  assert(!answer.exceptionDetails, answer.result.description);
  return answer.result.value;
}

async function waitFor(tab, selector) {
  for (let tries = 0; tries < 600; tries++) {
    if (await run(tab, (it) => document.querySelector(it) !== null, selector)) return;
    await sleep(100);
  }
  assert.fail(`${selector} never appeared`);
}

// Picks each machine's first few spots, with all of them in reach, and opens the sheets.
async function pick(tab, spotsPerMachine) {
  await run(tab, () => document.querySelector("nav a:first-child").click());
  await waitFor(tab, ".spot-card");
  await run(tab, () => [...document.getElementsByName("access")].at(-1).click());
  await waitFor(tab, "main:not(:has(.ruled-out))");
  const pressPicks = (most) => {
    const cards = document.querySelectorAll(".spot-card");
    const byMachine = Map.groupBy(cards, (card) => card.querySelector(".eyebrow").textContent);
    return [...byMachine.values()].map((group) =>
      group.slice(0, most).map((card) => {
        card.querySelector(".pick[aria-pressed=false]")?.click();
        return new URL(card.querySelector("a").href).searchParams.get("spot");
      }),
    );
  };
  const picked = await run(tab, pressPicks, spotsPerMachine);
  await run(tab, () => document.querySelector("nav a:last-child").click());
  await waitFor(tab, ".teardown");
  return picked.map((ids) => ids.sort());
}

// A PDF's words are compressed, but each spot's title is a link, whose address is in plain text.
function spotsByPage(pdf) {
  const found = pdf.matchAll(/^(\d+) 0 obj$(.*?)^endobj$/gms);
  const objects = new Map([...found].map(([, number, body]) => [number, body]));
  const pages = [...objects.values()].filter((body) => /\/Type \/Page\b/.test(body));
  return pages.map((page) => {
    const links = page.match(/\/Annots \[(.*?)\]/s)?.[1].match(/\d+(?= 0 R)/g) ?? [];
    const ids = links.map((number) => objects.get(number).match(/spot=([\w-]+)/)[1]);
    return [...new Set(ids)].sort();
  });
}

const server = await serve(process.env.SITE);
const profile = mkdtempSync(join(tmpdir(), "print-"));
const flags = ["--headless", "--remote-debugging-pipe", "--disable-background-networking"];

// Root can't have Chromium's sandbox, here or in the page tests. Only our own page is loaded.
if (process.getuid?.() === 0) flags.push("--no-sandbox");

const chromium = spawn(findChromium(), [...flags, `--user-data-dir=${profile}`], {
  stdio: ["ignore", "ignore", "pipe", "pipe", "pipe"],
  timeout: 240_000,
});

// Chromium's helpers share its standard error, so that closes once they've all left the profile.
chromium.stderr.resume();
const ended = once(chromium, "close");

try {
  const tab = await openTab(chromium);
  await tab("Page.navigate", { url: `http://127.0.0.1:${server.address().port}/` });
  await waitFor(tab, "nav");

  // Short sheets could share a page, and full ones could spill onto a second.
  for (const spotsPerMachine of [1, 99]) {
    const picked = await pick(tab, spotsPerMachine);
    assert.equal(picked.length, 8);
    assert.equal(picked.flat().length, spotsPerMachine === 1 ? 8 : 49);
    for (const [name, paper] of Object.entries(papers)) {
      console.log(`Printing ${picked.flat().length} picks on ${name}`);
      const { data } = await tab("Page.printToPDF", paper);
      assert.deepEqual(spotsByPage(Buffer.from(data, "base64").toString("latin1")), picked);
    }
  }
} finally {
  chromium.kill();
  await ended;
  server.close();
  rmSync(profile, { recursive: true, force: true, maxRetries: 10 });
}
