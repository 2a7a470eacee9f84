// Stakes the longest road that's allowed, ten times over, in requests of the largest size. Then it
// checks the totals, and prints how long each screen's query takes.
import assert from "node:assert/strict";
import { addFirm, ask, issue, notes, setUpJob, stake } from "./job.mjs";
import { timed, withServer } from "./server.mjs";

await withServer(runJob);

async function runJob() {
  const job = await setUpJob({ road: { first: 90_000, last: 99_999 }, kindCount: 1, price: 10_000 });
  await addFirm(job, "Ridge", 1);
  const { manager, chief, foremen: [foreman] } = job;
  let asked;
  for (let trip = 0; trip < 200; trip++) {
    const first = 90_000 + (trip % 20) * 500;
    asked = await ask(foreman, job.kinds[0], first);
    await stake(job, asked, [first]);
  }

  // The first pass along the road is free, and each of the other 180 trips sets 499 repeats.
  const { totals } = await timed(manager, "charges/statement", { month: null });
  assert.deepEqual([totals[0].repeats, totals[0].owed], [89_820, 898_200_000]);
  assert.equal((await timed(foreman, "road/lanes", {}))[0].stretches.length, 40);
  assert.equal((await timed(foreman, "board/list", { is_open: false })).length, 200);
  assert.equal((await timed(foreman, "board/detail", { id: asked.id })).strip.classes.length, 500);

  // Eight later charges are for the same stakes as this entry, and each has to be looked at.
  await timed(chief, "strikes/strike", { number: 40, why: "Wrong" });
  assert.equal((await manager("charges/statement", { month: null })).totals[0].repeats, 89_321);

  // Its request is recorded again after a revision. Those eight replaced all 499 of its repeats.
  await issue(job, "whole_job");
  const [reopened] = await timed(chief, "board/list", { is_open: true });
  const { replaced } = await timed(chief, "board/detail", { id: reopened.id });
  const correction = { id: reopened.id, skipped: [], notes: notes(1) };
  await assert.rejects(chief("crew/record", correction), /already replaced 99501–99999/);
  await timed(chief, "crew/record", { ...correction, confirmed: replaced });
  assert.equal((await manager("charges/statement", { month: null })).totals[0].repeats, 89_820);
}
