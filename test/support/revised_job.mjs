// Makes a job with 10,000 points, 100 revisions of 20 parts and 3,000 requests of the largest size.
// Then it checks a forecast against what its revision does, and that each screen's query takes
// under a second. Most requests are open and most parts are small, since that's the most work.
import assert from "node:assert/strict";
import { allRepeats, bestTime, invite, signIn, today, withServer } from "./server.mjs";

await withServer(async () => {
  const job = await setUp();
  let id;
  for (let count = 0; count < 3_000; count++) {
    if (count % 30 === 0 && job.revision < 99) await issue(job, nextCoverage(job));
    id = await ask(job, count);
  }

  await checkForecast(job);
  await checkScreens(job, id);
});

async function setUp() {
  const manager = await signIn("pat");
  const run = { first: 0, last: 9_999 };
  await manager("job/set_road", { change: { was: null, now: { name: "Interstate", run } } });
  const chief = await invite(manager, "cleo", { role: "crew_chief" });
  const job = { manager, chief, foremen: [], kinds: [], revision: 0 };
  await issue(job, "whole_job");
  for (let i = 0; i < 12; i++) {
    const kind_id = await manager("job/add_kind", { kind: { name: `Kind ${i}`, price: 20 } });
    await chief("book/add", { kind_id, run, notes: { revision: 1, set_on: today, note: "" } });
    job.kinds.push(kind_id);
  }

  for (let i = 0; i < 13; i++) {
    const firm_id = await manager("firms/add", { name: `Firm ${i}` });
    job.foremen.push(await invite(manager, `foreman${i}`, { role: "foreman", firm_id }));
  }

  return job;
}

// Twenty parts of two points each, which are scattered along the road and never meet.
function nextCoverage(job) {
  const offset = (job.revision - 1) * 5;
  const part = i => ({
    run: { first: i * 500 + offset, last: i * 500 + offset + 1 },
    kinds: i % 2 ? "every_kind" : { chosen: job.kinds },
  });
  return { parts: Array.from({ length: 20 }, (_, i) => part(i)) };
}

async function issue(job, coverage) {
  const replaces = job.revision++;
  await job.manager("job/issue_revision", { replaces, name: `Rev ${job.revision}`, summary: "", coverage });
}

// Each firm asks for the whole road in each kind, and the crew stakes the first 480 requests.
async function ask(job, count) {
  const first = (count % 20) * 500;
  const kind_id = job.kinds[Math.floor(count / 20) % 12];
  const order = { kind_id, run: { first, last: first + 499 }, needed_by: today, note: "" };
  const id = await job.foremen[Math.floor(count / 240)]("requests/send", { shown: allRepeats(order.run), order });
  if (count < 480) {
    await job.chief("crew/accept", { seen: { id, order } });
    await job.chief("crew/record", { id, skipped: [], notes: { revision: job.revision, set_on: today, note: "" } });
  }

  return id;
}

// The last revision covers 40 points in 12 kinds, and two in each of the 2,520 open requests.
async function checkForecast(job) {
  const quoted = async () => (await job.manager("board/list", { is_open: true })).reduce((sum, it) => sum + it.cost, 0);
  const [coverage, before] = [nextCoverage(job), await quoted()];
  const { would } = await job.manager("revisions/forecast", { coverage });
  assert.deepEqual(would, { outdated: 480, freed: 5_040, worth: 100_800 });
  await issue(job, coverage);
  assert.equal(before - (await quoted()), 100_800);
}

async function checkScreens(job, id) {
  const { manager, chief, foremen, kinds } = job;
  for (const [person, name, body] of [
    [manager, "board/list", { is_open: true }],
    [manager, "board/list", { is_open: false }],
    [chief, "board/detail", { id }],
    [foremen[0], "requests/preview", { own_id: null, kind_id: kinds[0], run: { first: 0, last: 499 } }],
    [foremen[0], "road/lanes", {}],
    [manager, "trouble/spots", {}],
    [manager, "job/setup", {}],
    [manager, "revisions/forecast", { coverage: nextCoverage(job) }],
    [manager, "revisions/forecast", { coverage: "whole_job" }],
    [manager, "book/list", {}],
    [manager, "charges/statement", { month: null }],
    [manager, "disputes/waiting", {}],
  ]) {
    const best = await bestTime(person, name, body);
    assert.ok(best < 1_000, `${name} took ${best} ms`);
  }
}
