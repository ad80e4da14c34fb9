import assert from "node:assert/strict";
import { execFileSync } from "node:child_process";
import { call, page, signIn, withServer } from "../helpers/server.mjs";

const become = (name) => signIn({ email: `${name}@example.com`, password: "a-test-password" });
const line = async () => (await call("books/mine"))[0].lines[0];
const totals = { walkers: 2, laps: 40, sponsors: 1, pledged: 6000, collected: 200, is_final: true };

const unpack = (name) => (folder) => {
  execFileSync("tar", ["-xzf", `${import.meta.dirname}/${name}.tar.gz`, "-C", folder]);
  return {};
};

// The build at commit 1ab5163 saved this. Gran gives Ann's Mia $1 a lap and Bo's Leo $29, each up
// to $60. Both are confirmed at 20 laps, and the organizer has marked Mia's $2 collected.
await withServer(unpack("data"), async () => {
  await become("admin");
  assert.deepEqual(await call("school_code/setting"), {});
  assert.deepEqual(await call("walkathon/totals"), totals);
  await call("school_code/make", { seen: {} });
  const { code } = await call("school_code/setting");
  assert.match(code, /^[2-9A-HJKMNP-Z]{10}$/);

  await become("ann");
  const home = await page("/");
  assert(home.includes("Mia") && !home.includes(code));
  assert.deepEqual((await line()).mark, { may_undo: true });
  const list = await page(`/walkers/${(await call("books/mine"))[0].walker_id}`);
  assert(list.includes("Undo: Gran") && !list.includes("Marked by"));
  await call("collecting/undo", { seen: (await line()).bill });
  assert.deepEqual(await call("walkathon/totals"), { ...totals, collected: 0 });
  await call("collecting/collect", { seen: (await line()).bill });
  assert.deepEqual((await line()).mark, { marker: "Ann", may_undo: true });
});

// The build at commit c11a797 saved this. Gran owes Ann's Mia $32, her Leo $8 and Bo's Sam $20. The
// organizer marked Sam's bill, and then Ann marked Mia's.
await withServer(unpack("named_marks"), async () => {
  await become("bo");
  assert.equal((await call("walkathon/totals")).collected, 5200);
  assert.deepEqual((await line()).mark, { marker: "Organizer", may_undo: false });

  await become("ann");
  assert.deepEqual((await line()).mark, { marker: "Ann", may_undo: true });
});
