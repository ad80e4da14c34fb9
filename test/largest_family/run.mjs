// 40 walkers each have the same 200 sponsors, who give $1 a lap up to $100.01.
import assert from "node:assert/strict";
import { spawn } from "node:child_process";
import { once } from "node:events";
import { mkdtempSync, rmSync } from "node:fs";
import { createServer } from "node:net";
import { tmpdir } from "node:os";
import { setTimeout as sleep } from "node:timers/promises";

const port = await freePort();
const site = `http://127.0.0.1:${port}`;
const login = { email: "admin@example.com", password: crypto.randomUUID() };
let cookie = "";

async function freePort() {
  const listener = createServer().listen(0, "127.0.0.1");
  await once(listener, "listening");
  const { port } = listener.address();
  await once(listener.close(), "close");
  return port;
}

async function waitUntilUp() {
  for (let tries = 0; tries < 300; tries++) {
    if (await fetch(`${site}/healthz`).then((reply) => reply.ok, () => false)) return;
    await sleep(100);
  }
  assert.fail("the server didn't start");
}

async function call(name, args = {}) {
  const reply = await fetch(`${site}/_calls/${name}`, {
    method: "POST",
    headers: {
      "content-type": "application/json",
      "idempotency-key": crypto.randomUUID(),
      origin: site,
      cookie,
    },
    body: JSON.stringify(args),
    signal: AbortSignal.timeout(10_000),
  });
  const body = await reply.text();
  assert(reply.ok, `${name}: ${reply.status} ${body}`);
  cookie ||= reply.headers.getSetCookie().map((line) => line.split(";")[0]).join("; ");
  return body && JSON.parse(body);
}

async function timed(name, args) {
  console.time(name);
  const result = await call(name, args);
  console.timeEnd(name);
  return result;
}

async function addWalker(name) {
  const walker_id = await call("walkers/add", { profile: { name, class_name: "3B", lap_goal: 20 } });
  const terms = { per_lap: { rate: 1, cap: 100.01 } };
  for (let number = 0; number < 200; number++) {
    const details = { name: `Sponsor ${number}`, contact: `s${number}@example.org`, terms };
    await call("pledges/add", { walker_id, details });
  }
  return walker_id;
}

async function check() {
  await waitUntilUp();
  await call("account/sign_in", login);
  const ids = await Promise.all(Array.from({ length: 40 }, (_, i) => addWalker(`Child ${i}`)));

  const allCaps = 200 * 10_001;
  const sum = (numbers) => numbers.reduce((a, b) => a + b);
  const lines = (await timed("books/mine")).flatMap((book) => book.lines);
  assert.equal(sum(lines.map((line) => line.bill.amount)), allCaps);
  assert.equal((await timed("walkathon/totals")).pledged, allCaps);
  assert.equal(sum((await timed("sponsors/list")).map((it) => it.owed)), allCaps);
  assert.equal(sum((await timed("reports/by_walker")).map((it) => it.raised)), allCaps);
  assert.equal((await timed("forecast/by_lap", { walker_id: ids[0] }))[21].raised, 0);
  assert.equal((await timed("reports/spreadsheet")).trim().split("\n").length, 8_001);

  const book = await call("books/one", { walker_id: ids[0] });
  const seen = { profile: book.profile, pledges: book.lines.map((line) => line.pledge) };
  await timed("walkers/remove", { id: ids[0], seen });
  assert.equal((await call("walkathon/totals")).walkers, 39);
}

const folder = mkdtempSync(`${tmpdir()}/pledges-`);
const server = spawn(process.argv[2], {
  env: { PORT: port, DATA: `${folder}/data`, ADMIN_EMAIL: login.email, ADMIN_PASSWORD: login.password },
  stdio: "ignore",
  timeout: 300_000,
});
const stopped = once(server, "exit");
try {
  await check();
} finally {
  server.kill();
  await stopped;
  rmSync(folder, { recursive: true });
}
