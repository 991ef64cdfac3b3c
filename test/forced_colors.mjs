#!/usr/bin/env node
// What the built page shows with forced colors, in a light theme and a dark one. A page test can't
// turn those on, so this drives Chromium itself, and compares pictures.
import { spawn } from "node:child_process";
import { once } from "node:events";
import fs from "node:fs";
import http from "node:http";
import os from "node:os";
import path from "node:path";

const types = { ".html": "text/html", ".js": "text/javascript", ".svg": "image/svg+xml" };
const server = http.createServer((request, response) => {
  const file = path.join(process.env.SITE, request.url === "/" ? "index.html" : request.url);
  if (!fs.existsSync(file)) return response.writeHead(404).end();
  response.writeHead(200, { "content-type": types[path.extname(file)] }).end(fs.readFileSync(file));
});
await once(server.listen(0, "127.0.0.1"), "listening");
const address = `http://127.0.0.1:${server.address().port}/`;

const profile = fs.mkdtempSync(path.join(os.tmpdir(), "forced-colors-"));

// Root can't have Chromium's own sandbox.
const sandbox = process.getuid?.() === 0 || process.env.STET_NO_BROWSER_SANDBOX ? ["--no-sandbox"] : [];
const chromium = spawn(
  process.env.CHROME_PATH || process.env.CHROME || "chromium",
  ["--headless", ...sandbox, "--remote-debugging-pipe", `--user-data-dir=${profile}`],
  { stdio: ["ignore", "ignore", "ignore", "pipe", "pipe"], timeout: 300_000 },
);

// Chromium's messages are JSON, and each ends with a zero byte.
const replies = new Map();
let unread = "", sessionId;
chromium.stdio[4].on("data", (bytes) => {
  const messages = (unread + bytes).split("\0");
  unread = messages.pop();
  for (const message of messages.map((text) => JSON.parse(text))) replies.get(message.id)?.(message);
});
chromium.on("exit", () => replies.forEach((reply) => reply({ error: { message: "Chromium quit" } })));

async function send(method, params = {}) {
  const id = replies.size + 1;
  chromium.stdio[3].write(JSON.stringify({ id, method, params, sessionId }) + "\0");
  const { result, error } = await new Promise((resolve) => replies.set(id, resolve));
  if (error) throw new Error(`${method}: ${error.message}`);
  return result;
}

async function in_page(code, ...args) {
  const expression = `(${code})(...${JSON.stringify(args)})`;
  const reply = await send("Runtime.evaluate", { expression, awaitPromise: true, returnByValue: true });
  if (reply.exceptionDetails) throw new Error(reply.exceptionDetails.exception.description);
  return reply.result.value;
}

async function wait_for(selector) {
  while (!(await in_page((it) => !!document.querySelector(it), selector))) {
    await new Promise((resolve) => setTimeout(resolve, 20));
  }
}

// Two people in Cold oven have booked the mixer: sourdough at 3:00, rye at 3:20 and pita at 3:50.
const round = {
  deal: { blue: ["sourdough", "brioche", "pita"], red: ["croissant", "rye", "pretzel"] },
  first: "blue",
  setup: "cold_oven",
  moves: [{ batch: 0, start: 0 }, { batch: 4, start: 2 }, { batch: 2, start: 5 }],
};

async function open_page(theme, width) {
  const { targetId } = await send("Target.createTarget", { url: "about:blank" });
  ({ sessionId } = await send("Target.attachToTarget", { targetId, flatten: true }));
  await send("Emulation.setDeviceMetricsOverride", { width, height: 1400, deviceScaleFactor: 1, mobile: false });
  const media = { "forced-colors": "active", "prefers-color-scheme": theme, "prefers-reduced-motion": "reduce" };
  await send("Emulation.setEmulatedMedia", { features: Object.entries(media).map(([name, value]) => ({ name, value })) });
  await send("Page.enable");
  await send("Page.addScriptToEvaluateOnNewDocument", { source: `localStorage.round = '${JSON.stringify(round)}'` });
  await send("Page.navigate", { url: address });
  await wait_for(".block");
}

// The element's pixels, as red, green, blue and alpha, with these attributes in place of its own.
async function picture(selector, attributes = {}) {
  const swap = (it, wanted) => {
    const element = window.pictured ?? document.querySelector(it);
    const { x, y, width, height } = element.getBoundingClientRect();
    const own = Object.fromEntries(Object.keys(wanted).map((name) => [name, element.getAttribute(name)]));
    for (const [name, value] of Object.entries(wanted)) element.setAttribute(name, value);
    window.pictured = window.pictured ? null : element;
    return { own, clip: { x, y, width, height, scale: 1 } };
  };

  const { own, clip } = await in_page(swap, selector, attributes);
  const { data } = await send("Page.captureScreenshot", { clip });
  await in_page(swap, selector, own);
  return in_page(async (png) => {
    const image = await createImageBitmap(new Blob([Uint8Array.from(atob(png), (it) => it.charCodeAt(0))]));
    const canvas = new OffscreenCanvas(image.width, image.height).getContext("2d");
    canvas.drawImage(image, 0, 0);
    return [...canvas.getImageData(0, 0, image.width, image.height).data];
  }, data);
}

const attribute = (selector, name) => in_page((it, of) => document.querySelector(it).getAttribute(of), selector, name);

const failures = [];
let scene = "";

// At least this share of the pixels has to differ, by over a quarter of a channel's range.
function expect_apart(what, one, other, share) {
  let differing = 0;
  for (let at = 0; at < one.length; at += 4) {
    if ([0, 1, 2].some((channel) => Math.abs(one[at + channel] - other[at + channel]) > 64)) differing += 4;
  }

  if (!(differing / one.length >= share)) failures.push(`${scene}: ${what}`);
}

async function expect_shown(selector) {
  const hidden = { style: `${await attribute(selector, "style")}; visibility: hidden` };
  expect_apart(`${selector} doesn't show`, await picture(selector), await picture(selector, hidden), 0.1);
}

// The element has to look different with `other` in place of its class `own`.
async function expect_marked(selector, own, other, share) {
  const swapped = { class: (await attribute(selector, "class")).replace(own, other) };
  const [before, after] = [await picture(selector), await picture(selector, swapped)];
  expect_apart(`${selector} looks the same with "${other}" for "${own}"`, before, after, share);
}

const radio = (label) => `input[aria-label="${label}"]`;
const choose = (label) => in_page((it) => document.querySelector(it).click(), radio(label));

async function open_new_morning() {
  await in_page(() => [...document.querySelectorAll("button")].find((it) => it.textContent === "New morning").click());
  await wait_for("dialog");
  await in_page(() => document.activeElement.blur());
}

// The input lies over its whole choice.
async function expect_choice_marked(label, other) {
  await choose(other);
  const before = await picture(radio(label));
  await choose(label);
  expect_apart(`${label} looks the same when it's chosen`, before, await picture(radio(label)), 0.5);
}

async function check_the_cold_oven() {
  for (const bar of ["Mix at 3:00–3:20", "Shape within 4:00–4:50", "Bake within 5:00–6:30"]) {
    await expect_shown(`#recipe-sourdough [aria-label="${bar}"]`);
  }

  await expect_marked(`.block[aria-label^="Rye"]`, "baker-red", "baker-blue", 0.25);
  for (const bread of ["Sourdough", "Pita"]) {
    await expect_marked(`.block[aria-label^="${bread}"]`, "baker-blue", "baker-red", 0.25);
  }

  await open_new_morning();
  await expect_choice_marked("A friend", "Pip");
  await expect_choice_marked("Quiet Monday", "Market day");
  await expect_choice_marked("Empty", "Cold oven");
  await expect_choice_marked("One morning", "Match of 2");
}

// One bar is drawn as each kind that's on the page in turn, so a new kind is checked too.
async function expect_kinds_apart(bars, sample, restyle) {
  const kinds = await in_page((it) => [...new Set([...document.querySelectorAll(it)].map((bar) => bar.className))], bars);
  const pictures = [["nothing", await picture(sample, { style: `${await attribute(sample, "style")}; visibility: hidden` })]];
  for (const kind of kinds) pictures.push(...(await restyle(kind)));
  for (const [index, [name, pixels]] of pictures.entries()) {
    for (const [other, others] of pictures.slice(0, index)) expect_apart(`${name} looks like ${other}`, pixels, others, 0.1);
  }
}

async function check_every_mark() {
  // Trying a start adds the bars that show what it would cost.
  await in_page(() => document.querySelector("#start-9").focus());
  await wait_for(".trial");

  const step = "#recipe-sourdough .step:last-child", bar = `${step} > :last-child`;
  await in_page((it) => (document.querySelector(it).firstElementChild.style.visibility = "hidden"), step);
  await expect_kinds_apart(".recipe .bar:not(.rise)", bar, async (kind) => {
    const pictures = [];

    // What's lost is hatched in the same way for all the equipment.
    for (const station of kind.includes("lost") ? ["oven"] : ["mixer", "bench", "oven"]) {
      await in_page((it, name) => (document.querySelector(it).className = `step station-${name}`), step, station);
      pictures.push([`${kind} of the ${station}`, await picture(bar, { class: kind })]);
    }

    return pictures;
  });

  const block = `.equipment [aria-label^="Sourdough"]`;
  await expect_kinds_apart(".equipment .bar:not(.opening)", block, async (kind) => [[kind, await picture(block, { class: kind })]]);

  await expect_marked("#recipe-croissant", "in-hand", "", 0.003);
  await expect_marked(".recipes.baker-red", "baker-red", "baker-blue", 0.003);
  await expect_marked(".has-turn", "has-turn", "", 0.01);

  await open_new_morning();
  const radios = await in_page(() => [...document.querySelectorAll("[type=radio]")].map((it) => [it.name, it.ariaLabel]));
  for (const [group, label] of radios) {
    await expect_choice_marked(label, radios.find((other) => other[0] === group && other[1] !== label)[1]);
  }
}

try {
  for (const theme of ["light", "dark"]) {
    for (const width of [1366, 390]) {
      scene = `${theme}, ${width} wide`;
      for (const check of [check_the_cold_oven, check_every_mark]) {
        await open_page(theme, width);
        await check();
        await send("Page.close");
        sessionId = undefined;
      }
    }
  }
} finally {
  const closed = once(chromium, "close");
  if (chromium.kill()) await closed;
  server.close();
  fs.rmSync(profile, { recursive: true, maxRetries: 10 });
}

for (const failure of failures) console.error(failure);
process.exit(failures.length > 0 ? 1 : 0);
