// 40 walkers each have the same 200 sponsors, who give $1 a lap up to $100.01.
import assert from "node:assert/strict";
import { call, join, signIn, withServer } from "../helpers/server.mjs";

const login = { email: "admin@example.com", password: crypto.randomUUID() };
const family = { ...login, email: "ann@example.com" };
const allCaps = 200 * 10_001;
const sum = (numbers) => numbers.reduce((a, b) => a + b);

async function timed(name, args) {
  console.time(name);
  const result = await call(name, args);
  console.timeEnd(name);
  return result;
}

async function addWalker(name) {
  const walker_id = await call("walkers/add", { profile: { name, class_name: "3B", lap_goal: 20 } });
  const terms = { per_lap: { rate: 1, cap: 100.01 } };
  for (let number = 0; number < 200; number++) {
    const details = { name: `Sponsor ${number}`, contact: `s${number}@example.org`, terms };
    await call("pledges/add", { walker_id, details });
  }
  return walker_id;
}

async function check() {
  await join("Ann", family);
  const ids = await Promise.all(Array.from({ length: 40 }, (_, i) => addWalker(`Child ${i}`)));

  const lines = (await timed("books/mine")).flatMap((book) => book.lines);
  assert.equal(sum(lines.map((line) => line.bill.amount)), allCaps);
  assert.equal((await timed("walkathon/totals")).pledged, allCaps);
  await signIn(login);
  assert.equal(sum((await timed("sponsors/list")).map((it) => it.owed)), allCaps);
  assert.equal(sum((await timed("reports/by_walker")).map((it) => it.raised)), allCaps);
  assert.equal((await timed("forecast/by_lap", { walker_id: ids[0] }))[21].raised, 0);
  assert.equal((await timed("reports/spreadsheet")).trim().split("\n").length, 8_001);

  const book = await call("books/one", { walker_id: ids[0] });
  const seen = { profile: book.profile, pledges: book.lines.map((line) => line.pledge) };
  await timed("walkers/remove", { id: ids[0], seen });
  assert.equal((await call("walkathon/totals")).walkers, 39);
  await checkPayments();
}

// The family takes $3 for each of its 7,800 bills, which is more than any is for.
async function checkPayments() {
  for (const { tally } of await call("laps/desk")) {
    await call("laps/enter", { seen: tally, laps: 20, is_final: true });
  }

  await signIn(family);
  await Promise.all((await call("books/mine")).map(async (book) => {
    for (const { bill } of book.lines) {
      const seen = { bills: { one: bill.pledge_id }, left: [bill.left] };
      const tender = { amount: 3, method: "cash", is_gift_meant: true };
      await call("collecting/record", { seen, tender });
    }
  }));

  const taken = 7_800 * 300;
  const lines = (await timed("books/mine")).flatMap((book) => book.lines);
  assert.equal(sum(lines.map((line) => line.bill.paid)), allCaps);
  assert.equal(await timed("treasury/to_hand_in"), taken);

  await signIn(login);
  const { holders, gifts } = await timed("treasury/overview");
  assert.equal(gifts, taken - allCaps);
  await timed("treasury/receive_all", { seen: holders[0].holding });
  assert.deepEqual((await call("treasury/overview")).received.map((it) => it.total), [taken, 0, 0]);
}

const settings = { ADMIN_EMAIL: login.email, ADMIN_PASSWORD: login.password, SMTP: "log" };
await withServer(() => settings, check);
