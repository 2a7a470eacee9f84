// Makes 3,000 charges for requests of the largest size, on the longest road. Then it checks the
// trouble spots, and that the Road screen's queries take under a second in all. Each of 50 kinds is
// replaced three times, but once without its even points. So each stake is a spot of its own.
import assert from "node:assert/strict";
import { allRepeats, bestTime, invite, signIn, today, withServer } from "./server.mjs";

const kindCount = 50;
const notes = { revision: 1, set_on: today, note: "" };

await withServer(async () => {
  const job = await setUp();
  for (let count = 0; count < 3_000; count++) await charge(job, count);

  const { worst, more } = await job.manager("trouble/spots", {});
  assert.deepEqual(
    worst.map(spot => [spot.kind, spot.run.first, spot.run.last, spot.times, spot.owed]),
    Array.from({ length: 10 }, (_, i) => [`Kind ${i}`, 1, 1, 3, 60]),
  );
  assert.equal(more, 499_990);

  for (const person of [job.manager, job.foremen[0]]) {
    let total = 0;
    for (const name of ["account/me", "job/setup", "road/lanes", "trouble/spots"]) {
      total += await bestTime(person, name, {});
    }

    assert.ok(total < 1_000, `The Road screen took ${total} ms`);
  }
});

async function setUp() {
  const manager = await signIn("pat");
  const run = { first: 0, last: 9_999 };
  await manager("job/set_road", { change: { was: null, now: { name: "Interstate", run } } });
  await manager("job/issue_revision", { replaces: 0, name: "A", summary: "" });
  const chief = await invite(manager, "cleo", { role: "crew_chief" });
  const job = { manager, chief, foremen: [], kinds: [] };
  for (let i = 0; i < kindCount; i++) {
    const kind_id = await manager("job/add_kind", { kind: { name: `Kind ${i}`, price: 20 } });
    await chief("book/add", { kind_id, run, notes });
    job.kinds.push(kind_id);
  }

  // A foreman can only send 500 requests in a day.
  const firm_id = await manager("firms/add", { name: "Ridge" });
  for (let i = 0; i < 6; i++) {
    job.foremen.push(await invite(manager, `foreman${i}`, { role: "foreman", firm_id }));
  }

  return job;
}

async function charge(job, count) {
  const first = (count % 20) * 500;
  const kind_id = job.kinds[Math.floor(count / 20) % kindCount];
  const order = { kind_id, run: { first, last: first + 499 }, needed_by: today, note: "" };
  const id = await job.foremen[count % 6]("requests/send", { shown: allRepeats(order.run), order });
  await job.chief("crew/accept", { seen: { id, order } });
  const pass = Math.floor(count / 20 / kindCount);
  const skipped = pass === 1 ? Array.from({ length: 250 }, (_, i) => first + 2 * i) : [];
  await job.chief("crew/record", { id, skipped, notes });
}
