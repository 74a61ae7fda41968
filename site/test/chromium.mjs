// Serves the built page and drives a real Chromium, for the scripts in this folder.
import assert from "node:assert/strict";
import { spawn } from "node:child_process";
import { once } from "node:events";
import { existsSync, mkdtempSync, readFileSync, rmSync } from "node:fs";
import { createServer } from "node:http";
import { tmpdir } from "node:os";
import { delimiter, extname, join } from "node:path";
import { setTimeout as sleep } from "node:timers/promises";

async function serve(folder) {
  const types = { ".html": "text/html", ".css": "text/css", ".js": "text/javascript" };
  const server = createServer((request, response) => {
    const path = new URL(request.url, "http://localhost").pathname;
    const file = join(folder, path === "/" ? "index.html" : path);
    if (!existsSync(file)) return response.writeHead(404).end();
    response.setHeader("content-type", types[extname(file)] ?? "application/octet-stream");
    response.end(readFileSync(file));
  });
  await once(server.listen(0, "127.0.0.1"), "listening");
  return server;
}

function findChromium() {
  const { CHROME, CHROME_PATH, PATH } = process.env;
  const onPath = PATH.split(delimiter).flatMap((folder) =>
    ["chromium", "chromium-browser", "google-chrome"].map((name) => join(folder, name)),
  );
  return CHROME || CHROME_PATH || onPath.find(existsSync) || assert.fail("Chromium wasn't found");
}

// Talks to Chromium by its DevTools protocol, in which each message is JSON and then a zero byte.
async function openTab(chromium) {
  const waiting = [];
  let unread = "";
  chromium.stdio[4].setEncoding("utf8").on("data", (text) => {
    const messages = (unread + text).split("\0");
    unread = messages.pop();
    for (const { id, result, error } of messages.map((message) => JSON.parse(message))) {
      if (error) waiting[id].reject(new Error(error.message));
      else waiting[id]?.resolve(result);
    }
  });
  chromium.on("exit", () => waiting.forEach((call) => call.reject(new Error("Chromium ended"))));

  const send = (method, params, sessionId) =>
    new Promise((resolve, reject) => {
      const id = waiting.push({ resolve, reject }) - 1;
      chromium.stdio[3].write(JSON.stringify({ id, method, params, sessionId }) + "\0");
    });

  // A tab is a function that sends it a message. Its `attach` gives another of the same browser's.
  async function attach({ targetId }) {
    const { sessionId } = await send("Target.attachToTarget", { targetId, flatten: true });
    return Object.assign((method, params) => send(method, params, sessionId), { attach });
  }

  return attach(await send("Target.createTarget", { url: "about:blank" }));
}

// Runs a function in the page, and returns its answer.
export async function run(tab, code, ...values) {
  const expression = `(${code})(...${JSON.stringify(values)})`;
  const options = { returnByValue: true, awaitPromise: true };
  const answer = await tab("Runtime.evaluate", { expression, ...options });
  assert(!answer.exceptionDetails, answer.result.description);
  return answer.result.value;
}

export async function waitUntil(isSo, what) {
  for (let tries = 0; tries < 600; tries++) {
    if (await isSo()) return;
    await sleep(100);
  }
  assert.fail(`gave up waiting until ${what}`);
}

export function waitFor(tab, selector) {
  const isThere = () => run(tab, (it) => document.querySelector(it) !== null, selector);
  return waitUntil(isThere, `${selector} appears`);
}

export function textsOf(tab, selector) {
  const read = (it) => [...document.querySelectorAll(it)].map((found) => found.textContent);
  return run(tab, read, selector);
}

export function boxesOf(tab, selector) {
  const measure = (it) =>
    [...document.querySelectorAll(it)].map((found) => found.getBoundingClientRect().toJSON());
  return run(tab, measure, selector);
}

export async function click(tab, selector) {
  await waitFor(tab, selector);
  await run(tab, (it) => document.querySelector(it).click(), selector);
}

// Waits until nothing has moved for longer than an entry pauses between two parts.
export async function waitUntilStill(tab) {
  // A button spins for as long as its question is open.
  const isMoving = () =>
    document.getAnimations().some((it) => it.effect.getComputedTiming().endTime < Infinity);
  for (let tries = 0, stillFor = 0; stillFor < 5; tries++) {
    assert(tries < 600, "the page never stopped moving");
    await sleep(100);
    stillFor = (await run(tab, isMoving)) ? 0 : stillFor + 1;
  }
}

// Loads an address such as "?screen=sheets" afresh.
export async function load(tab, address) {
  const url = new URL(address, await run(tab, () => location.href));
  await tab("Page.navigate", { url });
  await waitFor(tab, "nav");
}

// Whatever is left out goes back to the browser's own choice.
export function useMedia(tab, { media = "", scheme = "", forcedColors = "" }) {
  const features = [
    { name: "prefers-color-scheme", value: scheme },
    { name: "forced-colors", value: forcedColors },
  ];
  return tab("Emulation.setEmulatedMedia", { media, features });
}

// Fails the script, but lets it go on to find any other faults.
export function reportFault(fault) {
  console.log(fault);
  process.exitCode = 1;
}

// Opens the page in a new Chromium, takes the steps, and then ends that Chromium with the signal.
async function visit(url, profile, steps, signal = "SIGTERM") {
  const flags = ["--headless", "--remote-debugging-pipe", "--disable-background-networking"];

  // Root can't have Chromium's sandbox, here or in the page tests. Only our own page is loaded.
  if (process.getuid?.() === 0) flags.push("--no-sandbox");

  const chromium = spawn(findChromium(), [...flags, `--user-data-dir=${profile}`], {
    stdio: ["ignore", "ignore", "pipe", "pipe", "pipe"],
    timeout: 240_000,
  });

  // Chromium's helpers share its standard error, so that closes once they've all left the profile.
  chromium.stderr.resume();
  const ended = once(chromium, "close");

  try {
    const tab = await openTab(chromium);
    await tab("Page.navigate", { url });
    await waitFor(tab, "nav");
    await steps(tab);
  } finally {
    chromium.kill(signal);
    await ended;
  }
}

// Gives a script `visit(steps, signal)`. Its visits share one profile, and so what the page saves.
export async function withSite(script) {
  const server = await serve(process.env.SITE);
  const url = `http://127.0.0.1:${server.address().port}/`;
  const profile = mkdtempSync(join(tmpdir(), "profile-"));
  try {
    await script((steps, signal) => visit(url, profile, steps, signal));
  } finally {
    server.close();
    rmSync(profile, { recursive: true, force: true, maxRetries: 10 });
  }
}

// Takes the steps in a tab that's on its first visit.
export function withTab(steps) {
  return withSite((visit) => visit(steps));
}
