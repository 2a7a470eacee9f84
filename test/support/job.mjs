// Sets up a job on the built server, and makes the calls that the large jobs are built from.
import { invite, signIn } from "./server.mjs";

const today = new Date().toISOString().slice(0, 10);

// The job has one revision and a crew chief. `revision` is the latest, and `kinds` has their ids.
export async function setUpJob({ road, kindCount, price }) {
  const manager = await signIn("pat");
  await manager("job/set_road", { change: { was: null, now: { name: "Interstate", run: road } } });
  const chief = await invite(manager, "cleo", { role: "crew_chief" });
  const job = { manager, chief, road, foremen: [], kinds: [], revision: 0 };
  await issue(job, "whole_job");
  for (let i = 0; i < kindCount; i++) {
    job.kinds.push(await manager("job/add_kind", { kind: { name: `Kind ${i}`, price } }));
  }

  return job;
}

export async function addFirm(job, name, foremanCount) {
  const firm_id = await job.manager("firms/add", { name });
  for (let i = 0; i < foremanCount; i++) {
    job.foremen.push(await invite(job.manager, `foreman${job.foremen.length}`, { role: "foreman", firm_id }));
  }
}

export async function issue(job, coverage) {
  const replaces = job.revision++;
  await job.manager("job/issue_revision", { replaces, name: `Rev ${job.revision}`, summary: "", coverage });
}

export function notes(revision) {
  return { revision, set_on: today, note: "" };
}

// Has the chief enter the whole road in every kind, so that any request is for repeats.
export async function presetRoad(job) {
  for (const kind_id of job.kinds) {
    await job.chief("book/add", { kind_id, run: job.road, notes: notes(job.revision) });
  }
}

// Asks for the 500 points from `first`, whatever they cost. Returns the request as the chief sees it.
export async function ask(foreman, kind_id, first) {
  const run = { first, last: first + 499 };
  const order = { kind_id, run, needed_by: today, note: "" };
  const shown = { strip: { run, classes: Array(500).fill("repeat") }, revision: 1, price: 10_000 };
  return { id: await foreman("requests/send", { shown, order }), order };
}

// The chief accepts a request, and records it under the latest revision.
export async function stake(job, asked, skipped) {
  await job.chief("crew/accept", { seen: asked });
  await job.chief("crew/record", { id: asked.id, skipped, notes: notes(job.revision) });
}
