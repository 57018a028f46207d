#!/usr/bin/env node
// Gives the built server a large studbook, of 50 founders and 40 generations, and checks its chart
// against shares that are worked out here. It prints how long each screen's query takes.
import assert from "node:assert/strict";
import { spawn } from "node:child_process";
import { setTimeout as sleep } from "node:timers/promises";

const { PROGRAM, URL: origin } = process.env;
const [width, generations] = [50, 40];
const login = { email: "gwen@example.com", password: "a-long-password" };
let cookie = "";

async function call(name, args = {}) {
  const reply = await fetch(`${origin}/_calls/${name}`, {
    method: "POST",
    headers: { "content-type": "application/json", origin, cookie },
    body: JSON.stringify(args),
    signal: AbortSignal.timeout(30_000),
  });
  const body = await reply.text();
  assert.equal(reply.status, 200, `${name}: ${body}`);
  cookie ||= reply.headers.getSetCookie().map((line) => line.split(";")[0]).join("; ");
  return JSON.parse(body);
}

// Each generation is bred from the one before it. A plant's id is its position plus one.
function breed() {
  const rows = ["name,seed parent,pollen parent,limit"];
  const shares = [];
  for (let i = 0; i < width; i++) {
    rows.push(`P${i},,,4`);
    shares.push(Array.from({ length: width }, (_, founder) => (founder === i ? 100 : 0)));
  }
  for (let i = width; i < width * (generations + 1); i++) {
    const previous = i - (i % width) - width;
    const [seed, pollen] = [i - width, previous + (Math.floor((i * i) / 7) % width)];
    rows.push(`P${i},P${seed},P${pollen},4`);
    shares.push(shares[seed].map((share, founder) => (share + shares[pollen][founder]) / 2));
  }
  return { sheet: rows.join("\n"), shares };
}

async function check() {
  const { sheet, shares } = breed();
  await call("account/sign_in", login);
  assert.equal(await call("importing/add_sheet", { sheet }), shares.length);

  const pairs = Array.from({ length: 100 }, (_, i) => [1 + 9 * i, shares.length - 7 * i]);
  for (const [seed, pollen] of pairs) {
    await call("crosses/propose", { parents: { seed, pollen }, seen_flag: null, note: "" });
  }

  const { bars } = (await call("plan/overview")).planned;
  assert.equal(bars.length, width);
  bars.forEach((bar, founder) => {
    const total = pairs.flat().reduce((sum, id) => sum + shares[id - 1][founder], 0);
    assert(Math.abs(bar.percent - total / 2 / pairs.length) < 1e-9, bar.founder.name);
  });

  // Each neglected founder's best unused carrier is listed, and only those come after the first 50.
  const listed = (await call("unused/list")).map((plant) => shares[plant.id - 1]);
  const unused = shares.filter((_, i) => !pairs.flat().includes(i + 1));
  const carriers = bars.flatMap((bar, founder) => {
    const most = Math.max(...unused.map((plant) => plant[founder]));
    if (bar.percent >= 100 / width || most === 0) return [];
    return listed.findIndex((plant) => plant[founder] === most);
  });
  assert(!carriers.includes(-1));
  assert.equal(listed.length, 50 + new Set(carriers.filter((place) => place >= 50)).size);

  const youngest = { id: shares.length };
  for (const [name, args] of [
    ["plan/overview"], ["unused/list"], ["board/list"], ["plants/list"], ["seasons/history"],
    ["lineage/of_plant", { id: 1 }], ["matchmaking/partners", youngest],
  ]) {
    const started = Date.now();
    const bytes = JSON.stringify(await call(name, args)).length;
    console.log(`${name}: ${Date.now() - started} ms, ${bytes} bytes`);
  }
}

const env = { ...process.env, ADMIN_EMAIL: login.email, ADMIN_PASSWORD: login.password };
const server = spawn(PROGRAM, { env, stdio: "ignore", timeout: 180_000 });
try {
  const isUp = () => fetch(`${origin}/healthz`).then((reply) => reply.ok, () => false);
  for (let tries = 0; tries < 300 && !(await isUp()); tries++) await sleep(100);
  await check();
} finally {
  server.kill();
}
