// All 400 walkers of a school are in one class, with the longest names, and share 20 sponsors.
import assert from "node:assert/strict";
import { call, join, signIn, withServer } from "../helpers/server.mjs";

const login = { email: "admin@example.com", password: crypto.randomUUID() };
const profile = { name: "𠮷".repeat(60), class_name: "𠮷".repeat(30), lap_goal: 20 };
const [families, sponsors] = [10, 20];

async function addWalker() {
  const walker_id = await call("walkers/add", { profile });
  for (let number = 0; number < sponsors; number++) {
    const terms = { per_lap: { rate: 1 } };
    const details = { name: `Sponsor ${number}`, contact: `s${number}@example.org`, terms };
    await call("pledges/add", { walker_id, details });
  }
}

const tallies = async () => (await call("laps/desk")).map((row) => row.tally);

async function check() {
  for (let number = 0; number < families; number++) {
    await join("A parent", { ...login, email: `parent${number}@example.com` });
    await Promise.all(Array.from({ length: 40 }, addWalker));
  }

  // Every other walker is absent.
  await signIn(login);
  for (const [i, seen] of (await tallies()).entries()) {
    if (i % 2) await call("laps/enter", { seen, laps: 300, is_final: false });
  }

  // The first of those turns up after all, and each tap for them arrives twice.
  const { walker_id } = (await tallies())[0];
  console.time("laps/add_one, 602 times");
  for (let lap = 1; lap <= 301; lap++) {
    const tap = { walker_id, tap_id: crypto.randomUUID() };
    const fates = await Promise.all([call("laps/add_one", tap), call("laps/add_one", tap)]);
    assert.deepEqual(fates, Array(2).fill(lap <= 300 ? "counted" : "over_the_limit"));
  }
  console.timeEnd("laps/add_one, 602 times");

  const seen = { class_name: profile.class_name, tallies: await tallies() };
  console.time("laps/confirm_class");
  assert.equal(await call("laps/confirm_class", { seen }), 40 * families);
  console.timeEnd("laps/confirm_class");
  for (const [i, { laps, stage }] of (await tallies()).entries()) {
    assert.deepEqual([laps, stage], [i % 2 || i === 0 ? 300 : 0, "confirmed"]);
  }
}

const settings = { ADMIN_EMAIL: login.email, ADMIN_PASSWORD: login.password, SMTP: "log" };
await withServer(() => settings, check);
