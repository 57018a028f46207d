#!/usr/bin/env node
// Gives the built server a large studbook, of 50 founders and 40 generations, and checks its chart
// against shares that are worked out here. It prints how long each screen's query takes.
import assert from "node:assert/strict";
import { spawn } from "node:child_process";
import { setTimeout as sleep } from "node:timers/promises";

const { PROGRAM, URL: origin } = process.env;
const [width, generations] = [50, 40];
const login = { email: "gwen@example.com", password: "a-long-password" };
let cookie = "";

async function call(name, args = {}) {
  const reply = await fetch(`${origin}/_calls/${name}`, {
    method: "POST",
    headers: { "content-type": "application/json", origin, cookie },
    body: JSON.stringify(args),
    signal: AbortSignal.timeout(30_000),
  });
  const body = await reply.text();
  assert.equal(reply.status, 200, `${name}: ${body}`);
  cookie ||= reply.headers.getSetCookie().map((line) => line.split(";")[0]).join("; ");
  return JSON.parse(body);
}

// Each generation is bred from the one before it. A plant's id is its position plus one.
function breed() {
  const rows = ["name,seed parent,pollen parent,limit"];
  const shares = [];
  for (let i = 0; i < width; i++) {
    rows.push(`P${i},,,4`);
    shares.push(Array.from({ length: width }, (_, founder) => (founder === i ? 100 : 0)));
  }
  for (let i = width; i < width * (generations + 1); i++) {
    const previous = i - (i % width) - width;
    const [seed, pollen] = [i - width, previous + (Math.floor((i * i) / 7) % width)];
    rows.push(`P${i},P${seed},P${pollen},4`);
    shares.push(shares[seed].map((share, founder) => (share + shares[pollen][founder]) / 2));
  }
  return { sheet: rows.join("\n"), shares };
}

async function check() {
  const { sheet, shares } = breed();
  await call("account/sign_in", login);
  assert.equal(await call("importing/add_sheet", { sheet }), shares.length);

  const pairs = Array.from({ length: 100 }, (_, i) => [1 + 9 * i, shares.length - 7 * i]);
  for (const [seed, pollen] of pairs) {
    await call("crosses/propose", { parents: { seed, pollen }, seen_flag: null, note: "" });
  }

  const { bars } = (await call("plan/overview")).planned;
  assert.equal(bars.length, width);
  bars.forEach((bar, founder) => {
    const total = pairs.flat().reduce((sum, id) => sum + shares[id - 1][founder], 0);
    assert(Math.abs(bar.percent - total / 2 / pairs.length) < 1e-9, bar.founder.name);
  });

  // Each neglected founder's best unused carrier is listed, and only those come after the first 50.
  const listed = (await call("unused/list")).map((plant) => shares[plant.id - 1]);
  const unused = shares.filter((_, i) => !pairs.flat().includes(i + 1));
  const carriers = bars.flatMap((bar, founder) => {
    const most = Math.max(...unused.map((plant) => plant[founder]));
    if (bar.percent >= 100 / width || most === 0) return [];
    return listed.findIndex((plant) => plant[founder] === most);
  });
  assert(!carriers.includes(-1));
  assert.equal(listed.length, 50 + new Set(carriers.filter((place) => place >= 50)).size);

  const youngest = { id: shares.length };
  for (const [name, args] of [
    ["plan/overview"], ["unused/list"], ["board/list"], ["plants/list"], ["seasons/history"],
    ["lineage/of_plant", { id: 1 }], ["matchmaking/partners", youngest],
  ]) {
    const started = Date.now();
    const bytes = JSON.stringify(await call(name, args)).length;
    console.log(`${name}: ${Date.now() - started} ms, ${bytes} bytes`);
  }
}

// Adds 6,010 plants whose lines of descent all mingle, so that millions of pairs are related. The
// last generation's kinships are worked out here, from each generation's table in turn.
async function checkKinships() {
  let state = 1;
  const below = (limit) => (state = (state * 48271) % 2147483647) % limit;
  const founders = [...Array(10).keys()];
  const rows = ["name,seed parent,pollen parent", ...founders.map((i) => `M0-${i},,`)];
  let table = founders.map((a) => founders.map((b) => (a === b ? 0.5 : 0)));
  for (let n = 1; n <= generations; n++) {
    const brood = Array.from({ length: 150 }, () => [below(table.length), below(table.length)]);
    rows.push(...brood.map(([a, b], i) => `M${n}-${i},M${n - 1}-${a},M${n - 1}-${b}`));
    table = brood.map(([a, b], i) => brood.map(([c, d], j) => {
      if (i === j) return (1 + table[a][b]) / 2;
      return (table[a][c] + table[a][d] + table[b][c] + table[b][d]) / 4;
    }));
  }
  await call("importing/add_sheet", { sheet: rows.join("\n") });

  const { id } = (await call("plants/list")).at(-1);
  const partners = await call("matchmaking/partners", { id });
  table.at(-1).slice(0, -1).forEach((kinship, i) => {
    const { name, kin } = partners.find((partner) => partner.name === `M${generations}-${i}`);
    assert(Math.abs(kin.inbreeding_percent - 100 * kinship) < 1e-9, name);
  });
}

const env = { ...process.env, ADMIN_EMAIL: login.email, ADMIN_PASSWORD: login.password };
const server = spawn(PROGRAM, { env, stdio: "ignore", timeout: 180_000 });
try {
  const isUp = () => fetch(`${origin}/healthz`).then((reply) => reply.ok, () => false);
  for (let tries = 0; tries < 300 && !(await isUp()); tries++) await sleep(100);
  await check();
  await checkKinships();
} finally {
  server.kill();
}
