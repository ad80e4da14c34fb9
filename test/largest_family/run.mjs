// 40 walkers each have the same 200 sponsors, who give $1 a lap up to $100.01.
import assert from "node:assert/strict";
import { call, signIn, withServer } from "../helpers/server.mjs";

const login = { email: "admin@example.com", password: crypto.randomUUID() };

async function timed(name, args) {
  console.time(name);
  const result = await call(name, args);
  console.timeEnd(name);
  return result;
}

async function addWalker(name) {
  const walker_id = await call("walkers/add", { profile: { name, class_name: "3B", lap_goal: 20 } });
  const terms = { per_lap: { rate: 1, cap: 100.01 } };
  for (let number = 0; number < 200; number++) {
    const details = { name: `Sponsor ${number}`, contact: `s${number}@example.org`, terms };
    await call("pledges/add", { walker_id, details });
  }
  return walker_id;
}

async function check() {
  await signIn(login);
  const ids = await Promise.all(Array.from({ length: 40 }, (_, i) => addWalker(`Child ${i}`)));

  const allCaps = 200 * 10_001;
  const sum = (numbers) => numbers.reduce((a, b) => a + b);
  const lines = (await timed("books/mine")).flatMap((book) => book.lines);
  assert.equal(sum(lines.map((line) => line.bill.amount)), allCaps);
  assert.equal((await timed("walkathon/totals")).pledged, allCaps);
  assert.equal(sum((await timed("sponsors/list")).map((it) => it.owed)), allCaps);
  assert.equal(sum((await timed("reports/by_walker")).map((it) => it.raised)), allCaps);
  assert.equal((await timed("forecast/by_lap", { walker_id: ids[0] }))[21].raised, 0);
  assert.equal((await timed("reports/spreadsheet")).trim().split("\n").length, 8_001);

  const book = await call("books/one", { walker_id: ids[0] });
  const seen = { profile: book.profile, pledges: book.lines.map((line) => line.pledge) };
  await timed("walkers/remove", { id: ids[0], seen });
  assert.equal((await call("walkathon/totals")).walkers, 39);
}

await withServer(() => ({ ADMIN_EMAIL: login.email, ADMIN_PASSWORD: login.password }), check);
