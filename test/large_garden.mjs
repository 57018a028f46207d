#!/usr/bin/env node
// Gives the built server a large studbook, of 50 founders and 40 generations, and checks its chart
// against shares that are worked out here. It prints how long each screen's query takes.
import assert from "node:assert/strict";
import { spawn } from "node:child_process";
import { once } from "node:events";
import { setTimeout as sleep } from "node:timers/promises";
import { isDeepStrictEqual } from "node:util";

const { PROGRAM, URL: origin } = process.env;
const [width, generations] = [50, 40];
const login = { email: "gwen@example.com", password: "a-long-password" };
const colleague = { email: "hal@example.com", password: "a-long-password" };
let cookie = "";

// The planned crosses. Of the other plants, a third have a limit above 0.
const pairs = Array.from({ length: 100 }, (_, i) => [1 + 9 * i, width * (generations + 1) - 7 * i]);
const limitOf = (id) => (id % 3 === 0 || pairs.flat().includes(id) ? 4 : 0);

async function call(name, args = {}) {
  const reply = await fetch(`${origin}/_calls/${name}`, {
    method: "POST",
    headers: { "content-type": "application/json", origin, cookie },
    body: JSON.stringify(args),
    signal: AbortSignal.timeout(30_000),
  });
  const body = await reply.text();
  assert.equal(reply.status, 200, `${name}: ${body}`);
  cookie ||= reply.headers.getSetCookie().map((line) => line.split(";")[0]).join("; ");
  return JSON.parse(body);
}

// Each generation is bred from the one before it. A plant's id is its position plus one.
function breed() {
  const rows = ["name,seed parent,pollen parent,limit"];
  const shares = [];
  for (let i = 0; i < width; i++) {
    rows.push(`P${i},,,${limitOf(i + 1)}`);
    shares.push(Array.from({ length: width }, (_, founder) => (founder === i ? 100 : 0)));
  }
  for (let i = width; i < width * (generations + 1); i++) {
    const previous = i - (i % width) - width;
    const [seed, pollen] = [i - width, previous + (Math.floor((i * i) / 7) % width)];
    rows.push(`P${i},P${seed},P${pollen},${limitOf(i + 1)}`);
    shares.push(shares[seed].map((share, founder) => (share + shares[pollen][founder]) / 2));
  }
  return { sheet: rows.join("\n"), shares };
}

async function check() {
  const { sheet, shares } = breed();
  await call("account/sign_in", login);
  assert.equal(await call("importing/add_sheet", { sheet }), shares.length);

  for (const [seed, pollen] of pairs) {
    await call("crosses/propose", { parents: { seed, pollen }, seen_flag: null, note: "" });
  }

  const { bars } = (await call("plan/overview")).planned;
  assert.equal(bars.length, width);
  bars.forEach((bar, founder) => {
    const total = pairs.flat().reduce((sum, id) => sum + shares[id - 1][founder], 0);
    assert(Math.abs(bar.percent - total / 2 / pairs.length) < 1e-9, bar.founder.name);
  });

  // Each neglected founder's best unused carrier is listed, and so is its best usable one. Only
  // those come after the first 50.
  const listed = (await call("unused/list")).map((plant) => plant.id);
  const unused = shares.map((_, i) => i + 1).filter((id) => !pairs.flat().includes(id));
  const carriers = [unused, unused.filter(limitOf)].flatMap((group) => bars.flatMap((bar, founder) => {
    const most = Math.max(...group.map((id) => shares[id - 1][founder]));
    if (bar.percent >= 100 / width || most === 0) return [];
    return listed.findIndex((id) => group.includes(id) && shares[id - 1][founder] === most);
  }));
  assert(!carriers.includes(-1));
  assert.equal(listed.length, 50 + new Set(carriers.filter((place) => place >= 50)).size);
  assert.deepEqual(listed, [...listed.filter(limitOf), ...listed.filter((id) => !limitOf(id))]);

  const youngest = { id: shares.length };
  for (const [name, args] of [
    ["plan/overview"], ["unused/list"], ["board/list"], ["plants/list"], ["seasons/history"],
    ["lineage/of_plant", { id: 1 }], ["matchmaking/partners", youngest],
  ]) {
    const started = Date.now();
    const bytes = JSON.stringify(await call(name, args)).length;
    console.log(`${name}: ${Date.now() - started} ms, ${bytes} bytes`);
  }
}

// Adds 6,010 plants whose lines of descent all mingle, so that millions of pairs are related. The
// last generation's kinships are worked out here, from each generation's table in turn.
async function checkKinships() {
  let state = 1;
  const below = (limit) => (state = (state * 48271) % 2147483647) % limit;
  const founders = [...Array(10).keys()];
  const rows = ["name,seed parent,pollen parent", ...founders.map((i) => `M0-${i},,`)];
  let table = founders.map((a) => founders.map((b) => (a === b ? 0.5 : 0)));
  for (let n = 1; n <= generations; n++) {
    const brood = Array.from({ length: 150 }, () => [below(table.length), below(table.length)]);
    rows.push(...brood.map(([a, b], i) => `M${n}-${i},M${n - 1}-${a},M${n - 1}-${b}`));
    table = brood.map(([a, b], i) => brood.map(([c, d], j) => {
      if (i === j) return (1 + table[a][b]) / 2;
      return (table[a][c] + table[a][d] + table[b][c] + table[b][d]) / 4;
    }));
  }
  await call("importing/add_sheet", { sheet: rows.join("\n") });

  const { id } = (await call("plants/list")).at(-1);
  const partners = await call("matchmaking/partners", { id });
  table.at(-1).slice(0, -1).forEach((kinship, i) => {
    const { name, kin } = partners.find((partner) => partner.name === `M${generations}-${i}`);
    assert(Math.abs(kin.inbreeding_percent - 100 * kinship) < 1e-9, name);
  });
}

async function edit(query, mutation, args, fields) {
  const was = await call(query, args);
  await call(mutation, { ...args, change: { was, now: { ...was, ...fields } } });
}

const correct = (id, fields) => edit("studbook/entry", "studbook/update", { id }, fields);

// The pollen parent of each proposal that's waiting for Gwen.
const ended = async () => (await call("board/list"))
  .filter((row) => row.status === "awaiting_you")
  .map((row) => row.pollen.id);

// Among all those plants, Gwen proposes to cross one with 20 of Hal's. A corrected parent, a new
// depth and a handover then each end just the agreements that they should.
async function checkEndings() {
  const hal = (await call("people/list")).find((person) => person.email === colleague.email);
  const mine = (await call("plants/list")).at(-1).id + 1;
  const [child, ...his] = Array.from({ length: 21 }, (_, i) => mine + 1 + i);
  const rows = ["name,seed parent,pollen parent,limit,curator", "Mine,,,9,", "Child,Mine,P0,9,"];
  rows.push(...his.map((id) => `H${id},,,9,${hal.email}`));
  await call("importing/add_sheet", { sheet: rows.join("\n") });
  for (const pollen of his) {
    await call("crosses/propose", { parents: { seed: mine, pollen }, seen_flag: null, note: "" });
  }

  const bredFrom = (id) => ({ is_founder: false, seed_parent: `${id}`, pollen_parent: "2" });

  await correct(his[0], bredFrom(child));
  await correct(his[1], bredFrom(his[0]));
  assert.deepEqual(await ended(), his.slice(0, 1));
  await edit("seasons/settings", "seasons/change_settings", {}, { closeness: 3 });
  assert.deepEqual(await ended(), his.slice(0, 2));
  const { curator_id } = await call("studbook/entry", { id: mine });
  await correct(mine, { curator_id: hal.id });
  await correct(mine, { curator_id });
  assert.deepEqual(await ended(), his);
}

// A level flags just the partners that reach it and had no flag. Choosing it ends the agreement to
// a pair that it flags, and so does a correction that takes a pair up to it.
async function checkLevel() {
  const plants = await call("plants/list");
  const idOf = (name) => plants.find((plant) => plant.name === name).id;
  const partners = async () => {
    const found = await call("matchmaking/partners", { id: idOf(`M${generations}-0`) });
    return new Map(found.map(({ id, kin }) => [id, kin]));
  };

  // Mine's line is crossed back to it, and then out until it's beyond the depth.
  const hal = (await call("people/list")).find((person) => person.email === colleague.email);
  const [near, far] = [plants.at(-1).id + 4, plants.at(-1).id + 5];
  const sheet = [
    "name,seed parent,pollen parent,limit,curator",
    "L1,Child,Mine,,", "L2,L1,P1,,", "L3,L2,P2,,", `L4,L3,P3,9,${hal.email}`, `L5,L4,P4,9,${hal.email}`,
  ].join("\n");
  await call("importing/add_sheet", { sheet });
  const mine = idOf("Mine");
  for (const pollen of [near, far]) {
    await call("crosses/propose", { parents: { seed: mine, pollen }, seen_flag: null, note: "" });
  }

  const before = await partners();
  await edit("seasons/settings", "seasons/change_settings", {}, { inbreeding_level: "one_in_32" });
  const high = { relation: "high_inbreeding", ancestors: [] };
  const after = await partners();
  for (const [id, kin] of before) {
    const expected = kin.warning?.flag ?? (kin.inbreeding_percent >= 3.125 ? high : undefined);
    assert.deepEqual(after.get(id).warning?.flag, expected);
  }
  assert([...after.values()].some((kin) => isDeepStrictEqual(kin.warning?.flag, high)));

  // The two pairs are 3/64 and 3/128 inbred, until L2 is corrected to a selfing.
  assert.deepEqual((await ended()).filter((id) => id >= near), [near]);
  const l1 = `${near - 3}`;
  await correct(near - 2, { seed_parent: l1, pollen_parent: l1 });
  assert.deepEqual((await ended()).filter((id) => id >= near), [near, far]);
}

// Cuttings add no generations, so a chain of them can be as long as a sheet allows. This one is
// listed from its far end, and begins with a plant whose pollen parent is unknown.
async function checkCuttings() {
  const length = 10_000;
  const sheet = (last) => [
    "name,seed parent,pollen parent,cutting of,limit",
    ...Array.from({ length }, (_, i) => `C${length - i},,,C${length - i - 1},1`),
    last,
  ].join("\n");
  await assert.rejects(call("importing/add_sheet", { sheet: sheet("C0,P0,C1,,1") }), /On line 1000[12],/);
  await call("importing/add_sheet", { sheet: sheet("C0,P0,unknown,,1") });

  const plants = await call("plants/list");
  const [last, original] = [plants.at(-length - 1), plants.at(-1)];
  assert.deepEqual(last.shares.map((share) => [share.founder?.name, share.percent]), [["P0", 50], [undefined, 50]]);
  const seen_flag = { relation: "same_clone", ancestors: [original.id] };
  const partners = await call("matchmaking/partners", { id: last.id });
  const clones = partners.filter(({ kin }) => isDeepStrictEqual(kin.warning?.flag, seen_flag));
  assert.equal(clones.length, length);
  assert(clones.every(({ kin }) => kin.inbreeding_percent === 50 && kin.has_unknown_ancestry));

  await call("crosses/propose", { parents: { seed: last.id, pollen: original.id }, seen_flag, note: "" });
  const { bars, unknown_percent } = (await call("plan/overview")).planned;
  assert(Math.abs(unknown_percent - 50 / (pairs.length + 1)) < 1e-9);
  assert(Math.abs(bars.reduce((sum, bar) => sum + bar.percent, unknown_percent) - 100) < 1e-9);
}

// A ditto mark is found after 10,000 rows that each have a quoted note of two lines.
async function checkDittoMarks() {
  const rows = Array.from({ length: 10_000 }, (_, i) => `"D${i}","","","5"" pot,\nlate"`);
  const sheet = ["name,seed parent,pollen parent,note", ...rows, 'X,,,"', 'Y,,,"'].join("\n");
  await assert.rejects(call("importing/add_sheet", { sheet }), /On line 20002, .* ditto marks/);
}

// Each start with a new address adds that geneticist.
async function withServer({ email, password }, work) {
  const env = { ...process.env, ADMIN_EMAIL: email, ADMIN_PASSWORD: password };
  const server = spawn(PROGRAM, { env, stdio: "ignore", timeout: 180_000 });
  const stopped = once(server, "exit");
  try {
    const isUp = () => fetch(`${origin}/healthz`).then((reply) => reply.ok, () => false);
    for (let tries = 0; tries < 300 && !(await isUp()); tries++) await sleep(100);
    await work();
  } finally {
    server.kill();
    await stopped;
  }
}

await withServer(colleague, async () => {});
await withServer(login, async () => {
  await check();
  await checkKinships();
  await checkEndings();
  await checkLevel();
  await checkCuttings();
  await checkDittoMarks();
});
