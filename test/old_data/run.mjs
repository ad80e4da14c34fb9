import assert from "node:assert/strict";
import { execFileSync } from "node:child_process";
import { call, page, signIn, withServer } from "../helpers/server.mjs";

const become = (name) => signIn({ email: `${name}@example.com`, password: "a-test-password" });
const line = async () => (await call("books/mine"))[0].lines[0];
const summary = (it) => [it.part, it.method, it.recorder, it.receipt.status.custody];
const totals = { walkers: 2, laps: 40, sponsors: 1, pledged: 6000, collected: 200, is_final: true };

const unpack = (name) => (folder) => {
  execFileSync("tar", ["-xzf", `${import.meta.dirname}/${name}.tar.gz`, "-C", folder]);
  return {};
};

// The build at commit 1ab5163 saved this. Gran gives Ann's Mia $1 a lap and Bo's Leo $29, each up
// to $60. Both are confirmed at 20 laps, and the organizer has marked Mia's $2 collected.
await withServer(unpack("data"), async () => {
  await become("admin");
  assert.deepEqual(await call("school_code/setting"), {});
  assert.deepEqual(await call("walkathon/totals"), totals);
  await call("school_code/make", { seen: {} });
  const { code } = await call("school_code/setting");
  assert.match(code, /^[2-9A-HJKMNP-Z]{10}$/);

  await become("ann");
  const home = await page("/");
  assert(home.includes("Mia") && !home.includes(code));
  const [credit] = (await line()).credits;
  assert.deepEqual(summary(credit), [200, "other", undefined, "held"]);
  const list = await page(`/walkers/${(await call("books/mine"))[0].walker_id}`);
  assert(list.includes("Void $2.00: Gran") && !list.includes("Recorded by"));
  await call("payments/void", { seen: credit.receipt.status });
  assert.deepEqual(await call("walkathon/totals"), { ...totals, collected: 0 });
  const seen = { bills: { one: (await line()).pledge.id }, left: [200] };
  const pay = (amount) => call("collecting/record", { seen, tender: { amount, method: "cash" } });
  await assert.rejects(pay(0), /at least \$0.01/);
  await pay(2);
  assert.deepEqual((await line()).credits.map(summary), [[200, "cash", "Ann", "held"]]);
});

// The build at commit c11a797 saved this. Gran owes Ann's Mia $32, her Leo $8 and Bo's Sam $20. The
// organizer marked Sam's bill, and then Ann marked Mia's.
await withServer(unpack("named_marks"), async () => {
  await become("admin");
  assert.equal((await call("walkathon/totals")).collected, 5200);
  const [{ sponsor_key }] = await call("sponsors/list");
  const { portions } = await call("sponsors/statement", { sponsor_key });
  const [mias, sams] = portions.flatMap((portion) => portion.credits);
  assert.deepEqual(summary(mias), [3200, "other", "Ann", "held"]);
  assert.deepEqual(summary(sams), [2000, "other", "Organizer", "received"]);
  assert.deepEqual([mias.at, sams.at], ["2027-01-08T10:39:23.071Z", "2027-01-08T10:39:21.560Z"]);

  const { received, holders, payments } = await call("treasury/overview");
  assert.deepEqual(received.map((it) => it.total), [0, 0, 2000]);
  assert.deepEqual(holders.map((it) => [it.name, it.holding.total]), [["Ann", 3200]]);
  assert.deepEqual(payments.map((it) => it.receipt.amount), [3200, 2000]);

  await become("bo");
  await assert.rejects(call("payments/void", { seen: sams.receipt.status }), /wasn't found/);

  await become("ann");
  await call("payments/void", { seen: mias.receipt.status });
  assert.equal((await call("walkathon/totals")).collected, 2000);
});
