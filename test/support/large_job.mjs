// Stakes the longest road that's allowed, ten times over, in requests of the largest size. Then it
// checks the totals, and prints how long each screen's query takes.
import assert from "node:assert/strict";
import { allRepeats, invite, signIn, timed, today, withServer } from "./server.mjs";

await withServer(runJob);

async function runJob() {
  const manager = await signIn("pat");
  const road = { name: "Interstate", run: { first: 90_000, last: 99_999 } };
  await manager("job/set_road", { change: { was: null, now: road } });
  await manager("job/issue_revision", { replaces: 0, name: "A", summary: "" });
  const kind_id = await manager("job/add_kind", { kind: { name: "Slope", price: 10_000 } });
  const firm_id = await manager("firms/add", { name: "Ridge" });
  const foreman = await invite(manager, "rita", { role: "foreman", firm_id });
  const chief = await invite(manager, "cleo", { role: "crew_chief" });

  const notes = { revision: 1, set_on: today, note: "" };
  let id;
  for (let trip = 0; trip < 200; trip++) {
    const first = 90_000 + (trip % 20) * 500;
    const order = { kind_id, run: { first, last: first + 499 }, needed_by: today, note: "" };
    id = await foreman("requests/send", { shown: allRepeats(order.run), order });
    await chief("crew/accept", { seen: { id, order } });
    await chief("crew/record", { id, skipped: [first], notes });
  }

  // The first pass along the road is free, and each of the other 180 trips sets 499 repeats.
  const { totals } = await timed(manager, "charges/statement", { month: null });
  assert.deepEqual([totals[0].repeats, totals[0].owed], [89_820, 898_200_000]);
  assert.equal((await timed(foreman, "road/lanes", {}))[0].stretches.length, 40);
  assert.equal((await timed(foreman, "board/list", { is_open: false })).length, 200);
  assert.equal((await timed(foreman, "board/detail", { id })).strip.classes.length, 500);

  // Eight later charges are for the same stakes as this entry, and each has to be looked at.
  await timed(chief, "strikes/strike", { number: 40, why: "Wrong" });
  assert.equal((await manager("charges/statement", { month: null })).totals[0].repeats, 89_321);

  // Its request is recorded again after a revision. Those eight replaced all 499 of its repeats.
  await manager("job/issue_revision", { replaces: 1, name: "B", summary: "" });
  const [reopened] = await timed(chief, "board/list", { is_open: true });
  const { replaced } = await timed(chief, "board/detail", { id: reopened.id });
  const correction = { id: reopened.id, skipped: [], notes };
  await assert.rejects(chief("crew/record", correction), /already replaced 99501–99999/);
  await timed(chief, "crew/record", { ...correction, confirmed: replaced });
  assert.equal((await manager("charges/statement", { month: null })).totals[0].repeats, 89_820);
}
