#!/usr/bin/env node
// Runs the largest field on the built server: 2,000 plots, each with a variety of its own whose
// name is as long as it can be. It reads every list back, files 20,000 reports with the longest
// notes, and checks each list's answers. Last, it uses the trial's screens in Chromium, flags every
// plot and writes off half of them. A second trial has the largest dispute that one person can
// make, which is then moved to another plot. A third has a checked plot with the most earlier
// visits, and a fourth is written off whole.
import assert from "node:assert/strict";
import { spawn } from "node:child_process";
import { randomUUID } from "node:crypto";
import { once } from "node:events";
import { openSync, writeFileSync } from "node:fs";
import { setTimeout as sleep } from "node:timers/promises";
import { chromium, withTab } from "./chromium.mjs";

const url = process.env.URL;
const admin = { email: "admin@example.com", password: "a-password" };
const dateOf = day => new Date(day * 86_400_000).toISOString().slice(0, 10);

// It's about noon in this zone, so that the field's day can't change partway through.
const hoursPastNoon = new Date().getUTCHours() - 12;
const zone = `Etc/GMT${hoursPastNoon < 0 ? "" : "+"}${hoursPastNoon}`;

// A quarter of the plots are of each kind, and the limit is 3 days. A visit is [days ago, stage].
function daily(from, to, stage) {
  return Array.from({ length: from - to + 1 }, (_, i) => [from - i, stage]);
}

const bare = daily(30, 22, "not_yet");
const kinds = [
  { status: "pinned", need: null, earlierThan: 1000, visits: [...bare, [21, "flowering"]] },
  { status: "disputed", need: "overdue", earlierThan: 0, visits: [...bare, [25, "flowering"]] },
  { status: "close", need: "due", earlierThan: 0, visits: daily(12, 3, "close") },
  { status: "not_yet", need: "overdue", earlierThan: 0, visits: daily(13, 4, "not_yet") },
];

const plots = Array.from({ length: 2000 }, (_, i) => ({
  number: (Math.floor(i / 40) + 1) * 100 + (i % 40) + 1,
  variety: String(i + 1).padStart(40, "0"),
  ...kinds[i % 4],
}));

let cookie = "";

async function call(name, body) {
  const reply = await fetch(`${url}/_calls/${name}`, {
    method: "POST",
    headers: {
      origin: url,
      cookie,
      "content-type": "application/json",
      "idempotency-key": randomUUID(),
    },
    body: JSON.stringify(body),
    signal: AbortSignal.timeout(30_000),
  });

  const text = await reply.text();
  assert(reply.ok, `${name} got ${reply.status}: ${text}`);
  cookie ||= reply.headers.getSetCookie()[0].split(";")[0];
  return JSON.parse(text || "null");
}

async function timed(what, work) {
  const start = performance.now();
  const result = await work();
  console.log(`${what}: ${Math.round(performance.now() - start)} ms`);
  return result;
}

const query = (name, body) => timed(name, () => call(name, body));

async function waitForServer() {
  for (let tries = 0; tries < 300; tries++) {
    if (await fetch(`${url}/healthz`).then(reply => reply.ok, () => false)) return;
    await sleep(100);
  }

  assert.fail("the server didn't start");
}

async function layOut() {
  const details = { name: "Large", limit: 3, starts_on: "2020-01-01", zone };
  const trial_id = await call("trials/add", { details });
  const plan = plots.map(plot => plot.variety + (plot.number % 100 < 40 ? "," : "\n")).join("");
  await call("plots/lay_out", { trial_id, plan, first_row: 1 });

  assert.equal((await call("plots/list", { trial_id })).length, 2000);
  assert.equal((await call("varieties/list", { trial_id })).flatMap(it => it.plots).length, 2000);
  assert.equal((await call("walk/board", { trial_id, days_to_next_walk: 1 })).length, 2000);
  return trial_id;
}

// The senders share one queue, so several of them often report on one plot at the same moment.
async function fileReports(trial_id) {
  const { today } = await call("trials/overview", { id: trial_id });
  const reports = plots.flatMap(({ number, visits }) => visits.map(visit => [number, ...visit]));
  const queue = reports.values();
  await Promise.all(Array.from({ length: 32 }, async () => {
    for (const [number, daysAgo, stage] of queue) {
      const date = dateOf(today - daysAgo);
      await call("reports/check_in", { trial_id, number, stage, date, note: "note ".repeat(60) });
    }
  }));
}

async function checkLists(trial_id) {
  const same = (actual, field) =>
    assert.deepEqual(actual, plots.map(plot => [plot.number, plot[field]]));
  const listed = await query("plots/list", { trial_id });
  same(listed.map(it => [it.number, it.status]), "status");
  same(listed.map(it => [it.number, it.variety]), "variety");

  const board = await query("walk/board", { trial_id, days_to_next_walk: 1 });
  same(board.map(it => [it.number, it.need ?? null]), "need");
  assert.equal((await query("trials/overview", { id: trial_id })).plots_to_check, 1500);

  const varieties = await query("varieties/list", { trial_id });
  const leads = varieties.map(it => [it.plots[0].number, it.earlier_than]);
  same(leads.sort((a, b) => a[0] - b[0]), "earlierThan");

  // The report of flowers is contradicted by the four visits from its day on.
  const disputes = await query("disputes/list", { trial_id });
  assert.deepEqual(
    disputes.map(it => [it.number, it.choices.length, it.revision]),
    plots.filter(plot => plot.status === "disputed").map(plot => [plot.number, 5, 10]),
  );
}

async function checkSettings(id) {
  const was = await call("trials/details", { id });
  const save = change => call("trials/update", { id, details: { was, now: { ...was, ...change } } });
  await timed("a refused change of zone", () =>
    assert.rejects(save({ zone: "Europe/Berlin" }), /got 400: .*The time zone can't be changed/));
  assert.equal((await timed("a new name", () => save({ name: "Largest" }))).name, "Largest");
}

// They're sent at once, and just one of them is too many.
async function checkLargestDispute() {
  const details = { name: "Busy", limit: 3, starts_on: "2020-01-01", zone };
  const trial_id = await call("trials/add", { details });
  await call("plots/lay_out", { trial_id, plan: "Avola, Bingo", first_row: 1 });
  const queue = Array.from({ length: 501 }, (_, i) => (i % 2 ? "close" : "flowering")).values();
  const refusals = [];
  await Promise.all(Array.from({ length: 8 }, async () => {
    for (const stage of queue) {
      const report = { trial_id, number: 101, stage, date: null, note: "note ".repeat(60) };
      await call("reports/check_in", report).catch(error => refusals.push(error.message));
    }
  }));

  assert.equal(refusals.length, 1);
  assert.match(refusals[0], /got 400: .*You've made 500 reports/);
  assert.equal((await query("disputes/list", { trial_id }))[0].choices.length, 500);
  await checkLargestMove(trial_id);
}

// They're sent at once too, and the two that the dispute comes to rest on have to stay.
async function checkLargestMove(trial_id) {
  const { reports } = await query("reports/of_plot", { trial_id, number: 101 });
  assert.equal(reports.filter(it => it.may_move).length, 500);
  const queue = reports.values();
  const refusals = [];
  await timed("500 moves", () => Promise.all(Array.from({ length: 8 }, async () => {
    for (const { index } of queue) {
      const move = { trial_id, number: 101, index, to: 102 };
      await call("reports/move", move).catch(error => refusals.push(error.message));
    }
  })));

  assert.equal(refusals.length, 2);
  for (const refusal of refusals) assert.match(refusal, /got 403: .*would end a dispute/);
  const disputes = await call("disputes/list", { trial_id });
  assert.deepEqual(disputes.map(it => [it.number, it.choices.length]), [[101, 2], [102, 498]]);
}

// A plot is checked at its first look, and then gets as many earlier visits as one person may add.
async function checkLargestBacklog() {
  const details = { name: "Late", limit: 3, starts_on: "2020-01-01", zone };
  const trial_id = await call("trials/add", { details });
  await call("plots/lay_out", { trial_id, plan: "Avola", first_row: 1 });
  const { today } = await call("trials/overview", { id: trial_id });
  const queue = Array.from({ length: 498 }, (_, i) => dateOf(today - i - 2)).values();
  const checkIn = date =>
    call("reports/check_in", { trial_id, number: 101, stage: "not_yet", date, note: "" });
  await checkIn(null);

  // If an older visit came first, the plot would stay on the walk as overdue.
  await checkIn(dateOf(today - 1));
  await Promise.all(Array.from({ length: 8 }, async () => {
    for (const date of queue) await checkIn(date);
  }));

  const [plot] = await timed("a walk with 499 late visits", () =>
    call("walk/board", { trial_id, days_to_next_walk: 1 }));
  assert.deepEqual([plot.need, plot.needs_look], ["first_look", false]);
}

const reason = "lost ".repeat(60);

async function flagAll(trial_id) {
  const queue = plots.values();
  await Promise.all(Array.from({ length: 32 }, async () => {
    for (const { number } of queue) await call("losses/flag", { trial_id, number, reason });
  }));
}

// One plot has flowers at first, and it's the last to be looked at.
async function checkLargestFlood() {
  const trial_id = await layOut();
  await timed("2,000 flags", () => flagAll(trial_id));
  const last = { trial_id, number: 5040 };
  await call("reports/check_in", { ...last, stage: "flowering", date: null, note: "" });
  const writeOff = async () => {
    const seen = (await query("losses/list", { trial_id })).map(it => it.plot.version);
    await query("losses/write_off", { trial_id, seen, lost_on: "2020-02-01", reason });
  };

  const overview = () => call("trials/overview", { id: trial_id });
  await assert.rejects(writeOff(), /got 400: .*Plot 5040 has a/);
  assert.equal((await overview()).open_flags, 2000);

  await call("reports/withdraw", { ...last, index: 0 });
  await writeOff();
  const { statuses, open_flags, plots_to_check } = await overview();
  assert.deepEqual([statuses, open_flags, plots_to_check], [plots.map(() => "lost"), 0, 0]);
}

async function checkScreens(tab, trial_id) {
  const numbersOf = some => some.map(plot => `${plot.number}`);
  const open = (path, selector, text) => timed(`the screen at /${path}`, async () => {
    await tab.visit(`${url}/trials/${trial_id}/${path}`.replace(/\/$/, ""));
    await tab.waitFor(selector, text);
  });

  const press = (label, selector, text) => timed(`pressing ${label}`, async () => {
    await tab.click(`[aria-label^="${label}"]`);
    await tab.waitFor(selector, text);
  });

  // Every row has a stop, so the even ones are walked back.
  await open("", "h2", "1,500 plots to check today");
  const rows = Map.groupBy(plots.filter(plot => plot.need), plot => Math.floor(plot.number / 100));
  const route = [...rows].flatMap(([row, stops]) => (row % 2 ? stops : stops.reverse()));
  assert.deepEqual(await tab.texts(".stake"), numbersOf(route));
  assert.deepEqual(await tab.texts(".field a"), numbersOf(plots));
  await press("Close in 5040", "h2", "1,499 plots to check today");
  assert.deepEqual(await tab.texts("h2 + .muted"), ["1 of 1,500 checked"]);

  await open("varieties", "aside h2", plots[0].variety);
  assert.equal((await tab.texts(".line small"))[0], "Earlier than 1,000");
  const verdictCounts = async () => {
    const groups = Map.groupBy(await tab.texts(".verdict"), text => text);
    return Object.fromEntries([...groups].map(([text, all]) => [text, all.length]));
  };

  assert.deepEqual(await verdictCounts(), { "Can't tell": 499, Later: 1000, "Not compared": 500 });
  await press(plots[2].variety, "aside h2", plots[2].variety);
  assert.deepEqual(await verdictCounts(), { Earlier: 500, "Can't tell": 999, "Not compared": 500 });

  await open("disputes", "nav .count", "500");
  assert.equal((await tab.texts(".choices li")).length, 1000);
  assert.equal((await tab.texts(".choices .report-text")).length, 2500);
  await press("Choose Flowering", "nav .count", "499");

  await open("plots?page=40", "tbody .row-link", "5040");
  await open("plots/5040", "h2", `Plot 5040 · ${plots[1999].variety}`);
  assert.equal((await tab.texts(".reports li")).length, 11);

  // Today's tap goes to the plot next door and back, which leaves the walk as it was.
  for (const [from, to] of [[5040, 5039], [5039, 5040]]) {
    await tab.visit(`${url}/trials/${trial_id}/plots/${from}`);
    await press("Wrong plot? Close", "dialog .primary", "Move it");
    await tab.type("dialog input", `${to}`);
    await timed("moving a report", async () => {
      await tab.click("dialog .primary");
      await tab.waitFor(".reports .badge", `Moved to ${to}`);
    });
  }

  await flagAll(trial_id);
  await open("", "h2", "1,498 plots to check today");
  assert.deepEqual(await tab.texts("nav .count"), ["499", "2,000"]);
  assert.equal((await tab.texts(".stop .flag")).length, 1499);
  await open("flags", "nav .count", "2,000");
  await press("Dismiss the flag on 101", "nav .count", "1,999");

  await open("plots?filter=status:close,status:not_yet", "tbody .row-link", "103");
  await press("Select all rows shown", "main button", "Select all 1,000");
  await tab.clickText("main button", "Select all 1,000");
  await timed("opening the write-off", async () => {
    await tab.clickText("main button", "Write off ticked plots");
    await tab.waitFor("dialog h2", "Write off 1,000 plots");
  });

  await tab.type("dialog [name=reason]", reason);
  await timed("writing off 1,000 plots", async () => {
    await tab.click("dialog .primary");
    await tab.waitFor("nav .count", "999");
  });

  // The dispute that was settled above made plot 102 the earliest.
  await open("varieties", "aside h2", plots[1].variety);
  assert.equal((await tab.texts(".loss-mark")).length, 1000);
  assert.equal((await verdictCounts())["Not compared"], 1499);
  await open("flags", ".lost-plots tbody a", "103");
  await press("Restore 103", ".lost-plots tbody tr:first-child a", "104");
}

const log = openSync("server.log", "w");
const server = spawn(process.env.PROGRAM, {
  env: { ...process.env, ADMIN_EMAIL: admin.email, ADMIN_PASSWORD: admin.password },
  stdio: ["ignore", log, log],
});

const stopped = once(server, "exit");
try {
  await waitForServer();
  await call("account/sign_in", admin);
  const trial_id = await layOut();
  await timed("20,000 reports", () => fileReports(trial_id));
  await checkLists(trial_id);
  await checkSettings(trial_id);
  await checkLargestDispute();
  await checkLargestBacklog();
  await checkLargestFlood();
  if (chromium) {
    await withTab(async tab => {
      await tab.setCookie(url, ...cookie.split("="));
      await checkScreens(tab, trial_id);
    });
  } else {
    writeFileSync(process.env.SKIP_FILE, "The lists passed, but the screens need Chromium.");
  }
} finally {
  server.kill();
  await stopped;
}
