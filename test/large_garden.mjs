#!/usr/bin/env node
// Runs the built server on a garden that grows to about 18,000 plants, and compares its answers
// with ones that are worked out here.
//
// All the checks share that garden, so that the later ones run among thousands of plants. The list
// at the end gives their order. Each `plant…` function imports some plants and returns what's known
// of them, and a check is passed whatever it relies on. Plants go by name.
import assert from "node:assert/strict";
import { spawn } from "node:child_process";
import { once } from "node:events";
import { setTimeout as sleep } from "node:timers/promises";
import { isDeepStrictEqual } from "node:util";

const { PROGRAM, URL: origin } = process.env;
const generations = 40;

// Both are geneticists. Gwen makes every call, and looks after every plant that isn't given to Hal.
const gwen = { email: "gwen@example.com", password: "a-long-password" };
const hal = { email: "hal@example.com", password: "a-long-password" };

// ## Calling the server

let cookie = "";

async function call(name, args = {}) {
  const reply = await fetch(`${origin}/_calls/${name}`, {
    method: "POST",
    headers: { "content-type": "application/json", origin, cookie },
    body: JSON.stringify(args),
    signal: AbortSignal.timeout(30_000),
  });
  const body = await reply.text();
  assert.equal(reply.status, 200, `${name}: ${body}`);
  cookie ||= reply.headers.getSetCookie().map((line) => line.split(";")[0]).join("; ");
  return JSON.parse(body);
}

// Each imported plant's id, by its name.
const ids = new Map();
const idOf = (name) => ids.get(name) ?? assert.fail(`there's no plant called ${name}`);

const sendSheet = (headings, rows) => call("importing/add_sheet", { sheet: [headings, ...rows].join("\n") });

async function importPlants(headings, rows) {
  assert.equal(await sendSheet(headings, rows), rows.length);
  for (const { name, id } of await call("plants/list")) ids.set(name, id);
}

function propose(seed, pollen, seen_flag = null) {
  return call("crosses/propose", { parents: { seed: idOf(seed), pollen: idOf(pollen) }, seen_flag, note: "" });
}

async function edit(query, mutation, args, fields) {
  const was = await call(query, args);
  await call(mutation, { ...args, change: { was, now: { ...was, ...fields } } });
}

const editPlant = (name, fields) => edit("studbook/entry", "studbook/update", { id: idOf(name) }, fields);
const editSettings = (fields) => edit("seasons/settings", "seasons/change_settings", {}, fields);

function correct(name, seed, pollen) {
  return editPlant(name, { is_founder: false, seed_parent: `${idOf(seed)}`, pollen_parent: `${idOf(pollen)}` });
}

async function give(name, { email }) {
  const curator = (await call("people/list")).find((person) => person.email === email);
  await editPlant(name, { curator_id: curator.id });
}

// How each of a plant's partners is related to it, by the partner's name.
async function kinOfPartners(name) {
  const partners = await call("matchmaking/partners", { id: idOf(name) });
  return new Map(partners.map((partner) => [partner.name, partner.kin]));
}

// The proposals that have lost Gwen's agreement, as in "A × B".
async function allEnded() {
  return (await call("board/list")).filter((row) => row.status === "awaiting_you").map((row) => row.title);
}

const isNear = (a, b) => Math.abs(a - b) < 1e-9;

// ## A broad garden, with a plan

// Adds 50 founders and 40 generations of 50, each bred from the one before, and plans 100 crosses.
// Each plant has its percentage of every founder. A third of the unused ones have a limit above 0.
async function plantBroadGarden() {
  const width = 50;
  const plants = Array.from({ length: width * (generations + 1) }, (_, i) => ({ name: `P${i}` }));
  const pairs = Array.from({ length: 100 }, (_, i) => [plants[9 * i], plants.at(-1 - 7 * i)]);
  const planned = new Set(pairs.flat());
  const rows = plants.map((plant, i) => {
    plant.limit = i % 3 === 2 || planned.has(plant) ? 4 : 0;
    if (i < width) {
      plant.shares = Array.from({ length: width }, (_, founder) => (founder === i ? 100 : 0));
      return `${plant.name},,,${plant.limit}`;
    }

    const previousGeneration = i - (i % width) - width;
    const [seed, pollen] = [plants[i - width], plants[previousGeneration + (Math.floor((i * i) / 7) % width)]];
    plant.shares = seed.shares.map((share, founder) => (share + pollen.shares[founder]) / 2);
    return `${plant.name},${seed.name},${pollen.name},${plant.limit}`;
  });

  await importPlants("name,seed parent,pollen parent,limit", rows);
  for (const [seed, pollen] of pairs) await propose(seed.name, pollen.name);
  return {
    founders: plants.slice(0, width).map((plant) => plant.name),
    youngest: plants.at(-1).name,
    pairs,
    unused: plants.filter((plant) => !planned.has(plant)),
  };
}

// This and the next check need the broad garden to be all that there is.
async function checkChart({ founders, pairs }) {
  const { bars } = (await call("plan/overview")).planned;
  assert.equal(bars.length, founders.length);
  bars.forEach((bar, founder) => {
    const total = pairs.flat().reduce((sum, plant) => sum + plant.shares[founder], 0);
    assert(isNear(bar.percent, total / 2 / pairs.length), bar.founder.name);
  });
}

// Each neglected founder's best unused carrier is listed, and so is its best usable one. Only those
// come after the first 50.
async function checkUnusedList({ founders, unused }) {
  const { bars } = (await call("plan/overview")).planned;
  const listed = (await call("unused/list"))
    .map(({ name }) => unused.find((plant) => plant.name === name) ?? assert.fail(`${name} is in the plan`));
  const isUsable = (plant) => plant.limit > 0;
  const places = [unused, unused.filter(isUsable)].flatMap((group) => bars.flatMap((bar, founder) => {
    const most = Math.max(...group.map((plant) => plant.shares[founder]));
    if (bar.percent >= 100 / founders.length || most === 0) return [];
    return listed.findIndex((plant) => group.includes(plant) && plant.shares[founder] === most);
  }));
  assert(!places.includes(-1));
  assert.equal(listed.length, 50 + new Set(places.filter((place) => place >= 50)).size);
  assert.deepEqual(listed, [...listed.filter(isUsable), ...listed.filter((plant) => !isUsable(plant))]);
}

// Prints how long each screen's query takes.
async function timeQueries({ founders, youngest }) {
  for (const [name, args] of [
    ["plan/overview"], ["unused/list"], ["board/list"], ["plants/list"], ["seasons/history"],
    ["lineage/of_plant", { id: idOf(founders[0]) }], ["matchmaking/partners", { id: idOf(youngest) }],
  ]) {
    const started = Date.now();
    const bytes = JSON.stringify(await call(name, args)).length;
    console.log(`${name}: ${Date.now() - started} ms, ${bytes} bytes`);
  }
}

// ## Mingled lines

// Adds 6,010 plants whose lines of descent all mingle, so that millions of pairs are related.
// Returns the last generation and its kinships, worked out from each generation's table in turn.
async function plantMingledLines() {
  let state = 1;
  const below = (limit) => (state = (state * 48271) % 2147483647) % limit;
  const founders = [...Array(10).keys()];
  const rows = founders.map((i) => `M0-${i},,`);
  let table = founders.map((a) => founders.map((b) => (a === b ? 0.5 : 0)));
  for (let n = 1; n <= generations; n++) {
    const brood = Array.from({ length: 150 }, () => [below(table.length), below(table.length)]);
    rows.push(...brood.map(([a, b], i) => `M${n}-${i},M${n - 1}-${a},M${n - 1}-${b}`));
    table = brood.map(([a, b], i) => brood.map(([c, d], j) => {
      if (i === j) return (1 + table[a][b]) / 2;
      return (table[a][c] + table[a][d] + table[b][c] + table[b][d]) / 4;
    }));
  }

  await importPlants("name,seed parent,pollen parent", rows);
  return { lastGeneration: table.map((_, i) => `M${generations}-${i}`), kinships: table };
}

async function checkKinships({ lastGeneration, kinships }) {
  const partners = await kinOfPartners(lastGeneration.at(-1));
  lastGeneration.slice(0, -1).forEach((name, i) => {
    assert(isNear(partners.get(name).inbreeding_percent, 100 * kinships.at(-1)[i]), name);
  });
}

// ## Agreements that end

// Gwen proposes to cross one plant with 20 of Hal's. A corrected parent, a new depth and a handover
// then each end just the agreements that they should. No other may have ended before this.
async function checkEndings({ founders }) {
  const his = Array.from({ length: 20 }, (_, i) => `H${i}`);
  await importPlants("name,seed parent,pollen parent,limit,curator", [
    "Mine,,,9,",
    `Child,Mine,${founders[0]},9,`,
    ...his.map((name) => `${name},,,9,${hal.email}`),
  ]);
  await editSettings({ closeness: 2, inbreeding_level: "off" });
  for (const pollen of his) await propose("Mine", pollen);

  await correct("H0", "Child", founders[1]);
  await correct("H1", "H0", founders[1]);
  assert.deepEqual(await allEnded(), ["Mine × H0"]);
  await editSettings({ closeness: 3 });
  assert.deepEqual(await allEnded(), ["Mine × H0", "Mine × H1"]);
  await give("Mine", hal);
  await give("Mine", gwen);
  assert.deepEqual(await allEnded(), his.map((name) => `Mine × ${name}`));
}

// A level flags just the partners that reach it and had no flag. Choosing it ends the agreement to
// a pair that it flags, and so does a correction that takes a pair up to it. The level stays chosen.
async function checkLevel({ founders }, { lastGeneration }) {
  // Root's line is crossed back to it, and then out until it's beyond a depth of 3.
  await importPlants("name,seed parent,pollen parent,limit,curator", [
    "Root,,,9,",
    `L0,Root,${founders[0]},,`,
    "L1,L0,Root,,",
    `L2,L1,${founders[1]},,`,
    `L3,L2,${founders[2]},,`,
    `Near,L3,${founders[3]},9,${hal.email}`,
    `Far,Near,${founders[4]},9,${hal.email}`,
  ]);
  await editSettings({ closeness: 3, inbreeding_level: "off" });
  for (const pollen of ["Near", "Far"]) await propose("Root", pollen);

  const before = await kinOfPartners(lastGeneration[0]);
  await editSettings({ inbreeding_level: "one_in_32" });
  const high = { relation: "high_inbreeding", ancestors: [] };
  const after = await kinOfPartners(lastGeneration[0]);
  for (const [name, kin] of before) {
    const expected = kin.warning?.flag ?? (kin.inbreeding_percent >= 3.125 ? high : undefined);
    assert.deepEqual(after.get(name).warning?.flag, expected);
  }
  assert([...after.values()].some((kin) => isDeepStrictEqual(kin.warning?.flag, high)));

  // The two pairs are 3/64 and 3/128 inbred, until L2 is corrected to a selfing.
  const ended = async () => (await allEnded()).filter((title) => title.startsWith("Root ×"));
  assert.deepEqual(await ended(), ["Root × Near"]);
  await correct("L2", "L1", "L1");
  assert.deepEqual(await ended(), ["Root × Near", "Root × Far"]);
}

// ## Long sheets

// Cuttings add no generations, so a chain of them can be as long as a sheet allows. This one is
// listed from its far end, and begins with a plant whose pollen parent is unknown. Until now, the
// plan has to have just the broad garden's pairs.
async function checkCuttings({ founders: [founder], pairs }) {
  const length = 10_000;
  const headings = "name,seed parent,pollen parent,cutting of,limit";
  const chain = Array.from({ length }, (_, i) => `C${length - i},,,C${length - i - 1},1`);
  const [original, last] = ["C0", `C${length}`];
  await assert.rejects(sendSheet(headings, [...chain, `${original},${founder},C1,,1`]), /On line 1000[12],/);
  await importPlants(headings, [...chain, `${original},${founder},unknown,,1`]);

  const { shares } = await call("plants/one", { id: idOf(last) });
  assert.deepEqual(shares.map((share) => [share.founder?.name, share.percent]), [[founder, 50], [undefined, 50]]);
  const sameClone = { relation: "same_clone", ancestors: [idOf(original)] };
  const clones = [...(await kinOfPartners(last)).values()]
    .filter((kin) => isDeepStrictEqual(kin.warning?.flag, sameClone));
  assert.equal(clones.length, length);
  assert(clones.every((kin) => kin.inbreeding_percent === 50 && kin.has_unknown_ancestry));

  await propose(last, original, sameClone);
  const { bars, unknown_percent } = (await call("plan/overview")).planned;
  assert(isNear(unknown_percent, 50 / (pairs.length + 1)));
  assert(isNear(bars.reduce((sum, bar) => sum + bar.percent, unknown_percent), 100));
}

// A ditto mark is found after 10,000 rows that each have a quoted note of two lines.
async function checkDittoMarks() {
  const rows = Array.from({ length: 10_000 }, (_, i) => `"D${i}","","","5"" pot,\nlate"`);
  const refused = sendSheet("name,seed parent,pollen parent,note", [...rows, 'X,,,"', 'Y,,,"']);
  await assert.rejects(refused, /On line 20002, .* ditto marks/);
}

// ## The run

// Each start with a new address adds that geneticist.
async function withServer({ email, password }, work) {
  const env = { ...process.env, ADMIN_EMAIL: email, ADMIN_PASSWORD: password };
  const server = spawn(PROGRAM, { env, stdio: "ignore", timeout: 180_000 });
  const stopped = once(server, "exit");
  try {
    const isUp = () => fetch(`${origin}/healthz`).then((reply) => reply.ok, () => false);
    for (let tries = 0; tries < 300 && !(await isUp()); tries++) await sleep(100);
    await work();
  } finally {
    server.kill();
    await stopped;
  }
}

await withServer(hal, async () => {});
await withServer(gwen, async () => {
  await call("account/sign_in", gwen);

  const broad = await plantBroadGarden();
  await checkChart(broad);
  await checkUnusedList(broad);
  await timeQueries(broad);

  const mingled = await plantMingledLines();
  await checkKinships(mingled);
  await checkEndings(broad);
  await checkLevel(broad, mingled);

  await checkCuttings(broad);
  await checkDittoMarks();
});
