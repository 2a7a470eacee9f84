# Reviews

## 2027-01-08, of 632e384
Four bugs were found. Each job has slope stakes at $20 and starts under Rev A, with Rita for Ridge, Abe for Apex and Cleo as chief.

**Tried in scenes:** corrections from hidden and offline tabs, and with leftover drafts; correcting an entry that other requests rest on; dialogs whose rows or charges change while they're open; two foremen editing one request; a foreman who's moved to another firm; a request and a road of one point; odd prices, names and addresses; the spreadsheet; and the trouble spots on a phone.

**Tried on the built server:** a stranger, another firm's foreman, a disabled account and calls from another site; three sends and three recordings at once; inviting a member again; a kill and a restart; a journal cut in half, which it refuses to start on; and up to 3,500 charges of one kind. Nothing leaked or was lost, and each query that was timed took under 0.2 s. An upgrade from an earlier release's data wasn't tried.

### Bugs, worst first

#### 1. Mending a note still turns $80 into $200, if the Record screen was already open
- **Input:** This is the ticket's case 5. Rev B covers slope at 105–109, and Cleo enters 100–109 under Rev B. Apex asks for them, and she accepts. She opens the Record screen, touches nothing, and leaves that tab in the background. In a second tab she records the request under Rev A with 100 skipped, for $80, and strikes that out. She goes back to the first tab, waits 30 seconds, types a note and presses Record.
- **Right answer:** The screen has Rev A and 100 marked as not set, and the charge is $80 for 101–104. NOTES.md says that a correction is suggested the struck entry's revision, day and skipped points, and then has the same amount.
- **What it did:** The first tab added the words "The points, the revision and the day start as they were in the struck entry", but showed Rev B and "10 of 10 set". Apex was charged $200, including the point that was never set. The same happens if that tab is offline while another chief records and strikes. A tab that stays in view and online gets it right.

#### 2. Mending a note on one firm's entry wipes out another firm's charge
- **Input:** On March 1 at 09:00 UTC, Ridge has 100–109 set for the first time (entry 1). Five hours later Apex has them set again (entry 2), for $200. Cleo wants to mend entry 1's note, and is told "The charge for entry 2 rests on this one, so strike that out first". She strikes out 2 and then 1. She records Ridge's request as suggested with the new note, and then Apex's as suggested.
- **Right answer:** Apex still owes $200. Only a note has changed, and the ticket and NOTES.md say that a correction which is recorded as suggested then has the same points and amount.
- **What it did:** Apex has no repeats and owes $0, with no warning that a charge was going. If Apex's request is still open, one correction is enough: it falls from $200 to "No charge", calls the points "First-time work", and wrongly says "Since this was sent, the crew has set 10 of these stakes". It also happens if Apex asks at 09:00 UTC the next day. Two days later, the charge is kept.
- NOTES.md's rule that an entry which is written later "only counts if its day had by then ended everywhere" gives this result, so two of its rules disagree here.

#### 3. On a large job, a wrong entry can't be struck out
- **Input:** On a road of 0–9,999, Cleo has entered the whole road more than once by mistake. There are then 3,500 charges of that kind, for 50 points each, spread along the road. She strikes out a duplicate entry.
- **Right answer:** It's struck out promptly, since no charge rests on it alone.
- **What it did:** After 10 s it refused with "this needs more CPU time than a request's limit of 10000 ms: nothing was saved, so ask for less at once", and did so again on a second try. There's no less to ask for. A save by the manager waited those 10 s too. The strike takes 0.6 s with 1,000 charges, 2 s with 2,000, and 9 to 10 s with the ticket's 3,000, at which it was refused when the machine was busy. With 3,000 charges on one run of 500 points, every other one skipped, striking the first charge's own entry is refused too.

#### 4. Undoing a waiver takes away a dispute that the firm never used
- **Input:** Apex has a $200 charge that it hasn't disputed. The manager waives it by mistake, and brings it back with Uphold, which is the only way. Abe then wants to dispute it.
- **Right answer:** He can. NOTES.md says that a firm can dispute a charge once, and the app otherwise refuses to uphold a charge that nobody has disputed.
- **What it did:** His screen says "Apex Curb pays $200.00" and "Upheld", and has no Dispute button. The call is refused with "This charge has already been upheld."

### For the owner to decide
Each of these was seen, and follows from a rule or a gap that NOTES.md or README.md names.
- **Mending a note can raise a charge after a late entry.** Apex is quoted 100–109 as repeats. Their entry is struck and written again for 100–102, so Apex is charged $60. Cleo later enters 103–109 for the same early day, and the charge stays $60. She then corrects Apex's entry as suggested, and it becomes $200.
- **The order of two corrections decides who pays.** In bug 2, with two days between the requests, recording Ridge's first keeps Apex's $200. Recording Apex's first leaves it at $0, even once Ridge's is back. Nothing tells the chief which to do first.
- **A chief can cancel an upheld charge without the manager,** by striking its entry and declining the reopened request. The $200 just leaves the totals.
- **A request that's left open stays free.** Apex asks for new stakes, Ridge has them set that day, and Apex has them set 20 days later for nothing.
- **A request's screen can show no charge, and the firm then pays $200,** if its reason was struck and is written again.
- **A half-made record isn't put back by itself the next day.** The screen shows every point as set, with "Continue here" at the bottom. Pressing Record instead charged for the point that had been marked as not set.
- **A request that an earlier release saved without a cutoff is never warned of a replacement,** so two firms could pay for one lost stake. This was tried on a state built in a test.
- **A foreman isn't shown other firms' trouble spots,** so can't warn operators of them. That's NOTES.md's first open question.
