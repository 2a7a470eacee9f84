// Makes 3,000 charges for requests of the largest size, on the longest road. Then it checks the
// trouble spots, and that the Road screen's queries take under a second in all. Each of 50 kinds is
// replaced three times, but once without its even points. So each stake is a spot of its own.
import assert from "node:assert/strict";
import { addFirm, ask, presetRoad, setUpJob, stake } from "./job.mjs";
import { bestTime, withServer } from "./server.mjs";

const kindCount = 50;

await withServer(async () => {
  const job = await setUpJob({ road: { first: 0, last: 9_999 }, kindCount, price: 20 });
  await presetRoad(job);
  await addFirm(job, "Ridge", 6); // A foreman can only send 500 requests in a day.
  for (let count = 0; count < 3_000; count++) await charge(job, count);

  const { worst, more } = await job.manager("trouble/spots", {});
  assert.deepEqual(
    worst.map(spot => [spot.kind, spot.run.first, spot.run.last, spot.times, spot.owed]),
    Array.from({ length: 10 }, (_, i) => [`Kind ${i}`, 1, 1, 3, 60]),
  );
  assert.equal(more, 499_990);

  for (const person of [job.manager, job.foremen[0]]) {
    let total = 0;
    for (const name of ["account/me", "job/setup", "road/lanes", "trouble/spots"]) {
      total += await bestTime(person, name, {});
    }

    assert.ok(total < 1_000, `The Road screen took ${total} ms`);
  }
});

async function charge(job, count) {
  const first = (count % 20) * 500;
  const kind_id = job.kinds[Math.floor(count / 20) % kindCount];
  const pass = Math.floor(count / 20 / kindCount);
  const skipped = pass === 1 ? Array.from({ length: 250 }, (_, i) => first + 2 * i) : [];
  await stake(job, await ask(job.foremen[count % 6], kind_id, first), skipped);
}
