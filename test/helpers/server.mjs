// Starts the built server, and calls it as the page would.
import assert from "node:assert/strict";
import { spawn } from "node:child_process";
import { once } from "node:events";
import { mkdtempSync, rmSync } from "node:fs";
import { createServer } from "node:net";
import { tmpdir } from "node:os";
import { setTimeout as sleep } from "node:timers/promises";

const port = await freePort();
const site = `http://127.0.0.1:${port}`;
let cookie = "";
let log = "";

async function freePort() {
  const listener = createServer().listen(0, "127.0.0.1");
  await once(listener, "listening");
  const { port } = listener.address();
  await once(listener.close(), "close");
  return port;
}

async function waitUntilUp() {
  for (let tries = 0; tries < 300; tries++) {
    if (await fetch(`${site}/healthz`).then((reply) => reply.ok, () => false)) return;
    await sleep(100);
  }
  assert.fail("the server didn't start");
}

export async function call(name, args = {}) {
  const reply = await fetch(`${site}/_calls/${name}`, {
    method: "POST",
    headers: {
      "content-type": "application/json",
      "idempotency-key": crypto.randomUUID(),
      origin: site,
      cookie,
    },
    body: JSON.stringify(args),
    signal: AbortSignal.timeout(10_000),
  });
  const body = await reply.text();
  assert(reply.ok, `${name}: ${reply.status} ${body}`);
  cookie ||= reply.headers.getSetCookie().map((line) => line.split(";")[0]).join("; ");
  return body && JSON.parse(body);
}

// The document for a screen, which has its queries' results in it.
export async function page(path) {
  const reply = await fetch(site + path, { headers: { accept: "text/html", cookie } });
  assert(reply.ok, `${path}: ${reply.status}`);
  return reply.text();
}

// Later requests are this person's.
export async function signIn(login) {
  cookie = "";
  await call("account/sign_in", login);
}

// Needs the setting SMTP=log, since it reads the mailed code from the server's log.
export async function join(name, login) {
  [cookie, log] = ["", ""];
  await call("account/join", { name, ...login });
  const mailedCode = () => log.match(/(?<![\w-])\w{4}-\w{4}-\w{4}(?![\w-])/)?.[0];
  for (let tries = 0; tries < 300 && !mailedCode(); tries++) await sleep(100);
  await call("account/join", { name, ...login, code: mailedCode() });
}

// Runs `check` while the server is up. `prepare` is given the folder that will hold data/, and
// returns any settings.
export async function withServer(prepare, check) {
  const folder = mkdtempSync(`${tmpdir()}/pledges-`);
  const server = spawn(process.argv[2], {
    env: { PORT: port, DATA: `${folder}/data`, ...prepare(folder) },
    timeout: 300_000,
  });
  for (const stream of [server.stdout, server.stderr]) stream.on("data", (text) => (log += text));
  const stopped = once(server, "exit");
  try {
    await waitUntilUp();
    await check();
  } finally {
    server.kill();
    await stopped;
    rmSync(folder, { recursive: true });
  }
}
