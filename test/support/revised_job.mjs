// Makes a job with 10,000 points, 100 revisions of 20 parts and 3,000 requests of the largest size.
// Then it checks a forecast against what its revision does, and that each screen's query takes
// under a second. Most requests are open and most parts are small, since that's the most work.
import assert from "node:assert/strict";
import { addFirm, ask, issue, presetRoad, setUpJob, stake } from "./job.mjs";
import { bestTime, withServer } from "./server.mjs";

await withServer(async () => {
  const job = await setUpJob({ road: { first: 0, last: 9_999 }, kindCount: 12, price: 20 });
  await presetRoad(job);
  for (let i = 0; i < 13; i++) await addFirm(job, `Firm ${i}`, 1);
  let id;
  for (let count = 0; count < 3_000; count++) {
    if (count % 30 === 0 && job.revision < 99) await issue(job, nextCoverage(job));
    id = await addRequest(job, count);
  }

  await checkForecast(job);
  await checkScreens(job, id);
});

// Twenty parts of two points each, which are scattered along the road and never meet.
function nextCoverage(job) {
  const offset = (job.revision - 1) * 5;
  const part = i => ({
    run: { first: i * 500 + offset, last: i * 500 + offset + 1 },
    kinds: i % 2 ? "every_kind" : { chosen: job.kinds },
  });
  return { parts: Array.from({ length: 20 }, (_, i) => part(i)) };
}

// Each firm asks for the whole road in each kind, and the crew stakes the first 480 requests.
async function addRequest(job, count) {
  const kind_id = job.kinds[Math.floor(count / 20) % 12];
  const asked = await ask(job.foremen[Math.floor(count / 240)], kind_id, (count % 20) * 500);
  if (count < 480) await stake(job, asked, []);
  return asked.id;
}

// The last revision covers 40 points in 12 kinds, and two in each of the 2,520 open requests.
async function checkForecast(job) {
  const quoted = async () => (await job.manager("board/list", { is_open: true })).reduce((sum, it) => sum + it.cost, 0);
  const [coverage, before] = [nextCoverage(job), await quoted()];
  const { would } = await job.manager("revisions/forecast", { coverage });
  assert.deepEqual(would, { outdated: 480, freed: 5_040, worth: 100_800 });
  await issue(job, coverage);
  assert.equal(before - (await quoted()), 100_800);
}

async function checkScreens(job, id) {
  const { manager, chief, foremen, kinds } = job;
  for (const [person, name, body] of [
    [manager, "board/list", { is_open: true }],
    [manager, "board/list", { is_open: false }],
    [chief, "board/detail", { id }],
    [foremen[0], "requests/preview", { own_id: null, kind_id: kinds[0], run: { first: 0, last: 499 } }],
    [foremen[0], "road/lanes", {}],
    [manager, "trouble/spots", {}],
    [manager, "job/setup", {}],
    [manager, "revisions/forecast", { coverage: nextCoverage(job) }],
    [manager, "revisions/forecast", { coverage: "whole_job" }],
    [manager, "book/list", {}],
    [manager, "charges/statement", { month: null }],
    [manager, "disputes/waiting", {}],
  ]) {
    const best = await bestTime(person, name, body);
    assert.ok(best < 1_000, `${name} took ${best} ms`);
  }
}
