// Starts the built server, whose path is the script's argument, and calls it as the page would.
import assert from "node:assert/strict";
import { spawn } from "node:child_process";
import { once } from "node:events";
import { mkdtempSync, rmSync } from "node:fs";
import { createServer } from "node:net";
import { tmpdir } from "node:os";
import { setTimeout as sleep } from "node:timers/promises";

const password = "a-long-password";
const port = await freePort();
const site = `http://127.0.0.1:${port}`;
const folder = mkdtempSync(`${tmpdir()}/restaking-`);
const server = spawn(process.argv[2], {
  env: { PORT: port, DATA: folder, SMTP: "log", ADMIN_EMAIL: "pat@example.com", ADMIN_PASSWORD: password },
  timeout: 300_000,
});
const stopped = once(server, "exit");
let log = "";
for (const stream of [server.stdout, server.stderr]) stream.on("data", text => (log += text));

export async function withServer(runJob) {
  try {
    await until(() => fetch(`${site}/healthz`).then(reply => reply.ok, () => false));
    await runJob();
  } finally {
    server.kill();
    await stopped;
    rmSync(folder, { recursive: true });
  }
}

async function post(name, body, cookie = "") {
  const headers = { "content-type": "application/json", origin: site, cookie };
  const reply = await fetch(`${site}/_calls/${name}`, { method: "POST", headers, body: JSON.stringify(body) });
  if (!reply.ok) throw new Error(`${name}: ${reply.status} ${await reply.text()}`);
  return reply;
}

// Returns a function that makes calls as this person.
export async function signIn(person) {
  const reply = await post("account/sign_in", { email: `${person}@example.com`, password });
  const cookie = reply.headers.getSetCookie().map(line => line.split(";")[0]).join("; ");
  return async (name, body) => JSON.parse((await (await post(name, body, cookie)).text()) || "null");
}

export async function invite(manager, name, position) {
  log = "";
  await manager("people/invite", { name, email: `${name}@example.com`, position });
  const [, code] = await until(() => log.match(/reset#([\w-]+)/));
  await post("reset/set_password", { code, password });
  return signIn(name);
}

export async function timed(person, name, body) {
  const start = performance.now();
  const result = await person(name, body);
  console.log(`${name}: ${Math.round(performance.now() - start)} ms`);
  return result;
}

// The best of three leaves out a stall in the machine that runs this.
export async function bestTime(person, name, body) {
  let best = Infinity;
  for (let tries = 0; tries < 3; tries++) {
    const start = performance.now();
    assert.equal((await person(name, body)).refused, undefined);
    best = Math.min(best, Math.round(performance.now() - start));
  }

  console.log(`${name}: ${best} ms`);
  return best;
}

async function until(look) {
  for (let tries = 0; tries < 600; tries++) {
    const found = await look();
    if (found) return found;
    await sleep(100);
  }
  throw new Error(`Gave up waiting. The server printed:\n${log}`);
}

async function freePort() {
  const probe = createServer().listen(0, "127.0.0.1");
  await once(probe, "listening");
  const { port } = probe.address();
  await once(probe.close(), "close");
  return port;
}
