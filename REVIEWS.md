# Reviews
The first review's bugs 1 and 2, and the second's 1 to 4, have since been fixed. The other findings stand.

## 2027-01-08, of 632e384
Four bugs were found. Each job has slope stakes at $20 and starts under Rev A, with Rita for Ridge, Abe for Apex and Cleo as chief.

**Tried in scenes:** corrections from hidden and offline tabs, and with leftover drafts; correcting an entry that other requests rest on; dialogs whose rows or charges change while they're open; two foremen editing one request; a foreman who's moved to another firm; a request and a road of one point; odd prices, names and addresses; the spreadsheet; and the trouble spots on a phone.

**Tried on the built server:** a stranger, another firm's foreman, a disabled account and calls from another site; three sends and three recordings at once; inviting a member again; a kill and a restart; a journal cut in half, which it refuses to start on; and up to 3,500 charges of one kind. Nothing leaked or was lost, and each query that was timed took under 0.2 s. An upgrade from an earlier release's data wasn't tried.

### Bugs, worst first

#### 1. Mending a note still turns $80 into $200, if the Record screen was already open
- **Input:** This is the ticket's case 5. Rev B covers slope at 105–109, and Cleo enters 100–109 under Rev B. Apex asks for them, and she accepts. She opens the Record screen, touches nothing, and leaves that tab in the background. In a second tab she records the request under Rev A with 100 skipped, for $80, and strikes that out. She goes back to the first tab, waits 30 seconds, types a note and presses Record.
- **Right answer:** The screen has Rev A and 100 marked as not set, and the charge is $80 for 101–104. NOTES.md says that a correction is suggested the struck entry's revision, day and skipped points, and then has the same amount.
- **What it did:** The first tab added the words "The points, the revision and the day start as they were in the struck entry", but showed Rev B and "10 of 10 set". Apex was charged $200, including the point that was never set. The same happens if that tab is offline while another chief records and strikes. A tab that stays in view and online gets it right.

#### 2. Mending a note on one firm's entry wipes out another firm's charge
- **Input:** On March 1 at 09:00 UTC, Ridge has 100–109 set for the first time (entry 1). Five hours later Apex has them set again (entry 2), for $200. Cleo wants to mend entry 1's note, and is told "The charge for entry 2 rests on this one, so strike that out first". She strikes out 2 and then 1. She records Ridge's request as suggested with the new note, and then Apex's as suggested.
- **Right answer:** Apex still owes $200. Only a note has changed, and the ticket and NOTES.md say that a correction which is recorded as suggested then has the same points and amount.
- **What it did:** Apex has no repeats and owes $0, with no warning that a charge was going. If Apex's request is still open, one correction is enough: it falls from $200 to "No charge", calls the points "First-time work", and wrongly says "Since this was sent, the crew has set 10 of these stakes". It also happens if Apex asks at 09:00 UTC the next day. Two days later, the charge is kept.
- NOTES.md's rule that an entry which is written later "only counts if its day had by then ended everywhere" gives this result, so two of its rules disagree here.

#### 3. On a large job, a wrong entry can't be struck out
- **Input:** On a road of 0–9,999, Cleo has entered the whole road more than once by mistake. There are then 3,500 charges of that kind, for 50 points each, spread along the road. She strikes out a duplicate entry.
- **Right answer:** It's struck out promptly, since no charge rests on it alone.
- **What it did:** After 10 s it refused with "this needs more CPU time than a request's limit of 10000 ms: nothing was saved, so ask for less at once", and did so again on a second try. There's no less to ask for. A save by the manager waited those 10 s too. The strike takes 0.6 s with 1,000 charges, 2 s with 2,000, and 9 to 10 s with the ticket's 3,000, at which it was refused when the machine was busy. With 3,000 charges on one run of 500 points, every other one skipped, striking the first charge's own entry is refused too.

#### 4. Undoing a waiver takes away a dispute that the firm never used
- **Input:** Apex has a $200 charge that it hasn't disputed. The manager waives it by mistake, and brings it back with Uphold, which is the only way. Abe then wants to dispute it.
- **Right answer:** He can. NOTES.md says that a firm can dispute a charge once, and the app otherwise refuses to uphold a charge that nobody has disputed.
- **What it did:** His screen says "Apex Curb pays $200.00" and "Upheld", and has no Dispute button. The call is refused with "This charge has already been upheld."

### For the owner to decide
Each of these was seen, and follows from a rule or a gap that NOTES.md or README.md names.
- **Mending a note can raise a charge after a late entry.** Apex is quoted 100–109 as repeats. Their entry is struck and written again for 100–102, so Apex is charged $60. Cleo later enters 103–109 for the same early day, and the charge stays $60. She then corrects Apex's entry as suggested, and it becomes $200.
- **The order of two corrections decides who pays.** In bug 2, with two days between the requests, recording Ridge's first keeps Apex's $200. Recording Apex's first leaves it at $0, even once Ridge's is back. Nothing tells the chief which to do first.
- **A chief can cancel an upheld charge without the manager,** by striking its entry and declining the reopened request. The $200 just leaves the totals.
- **A request that's left open stays free.** Apex asks for new stakes, Ridge has them set that day, and Apex has them set 20 days later for nothing.
- **A request's screen can show no charge, and the firm then pays $200,** if its reason was struck and is written again.
- **A half-made record isn't put back by itself the next day.** The screen shows every point as set, with "Continue here" at the bottom. Pressing Record instead charged for the point that had been marked as not set.
- **A request that an earlier release saved without a cutoff is never warned of a replacement,** so two firms could pay for one lost stake. This was tried on a state built in a test.
- **A foreman isn't shown other firms' trouble spots,** so can't warn operators of them. That's NOTES.md's first open question.

## 2027-01-08, second review, of e246fb1
This looked where the first didn't, and found five more bugs. The code is the same, so the four above still stand. The jobs are set up as above. "A phone" is Chromium at 390 pixels wide, and "a desktop" is Chromium at 1,280. No other browser was tried.

**Tried in Chromium, against the built server:** the Record screen with 35 to 500 points; maps with many gaps; the time to draw four screens with 3,000 charges; the main screens on a phone with the longest names; the revision form by keyboard; two half-made records with Back and Forward; a shared device; three time zones and three languages; odd addresses; and the years 0 and 9999.

**Tried on the server:** 18 random jobs made by the builds of 1f0594f, 714d80d and e9a85b3, then upgraded, with about 520 corrections afterward; tabs left open through an upgrade; withdrawn, repeated and disabled invitations; an old reset link; restarting with another ADMIN_EMAIL; two servers on one folder; and, in a scene, a lost reply and a kill while adding an entry. Each upgrade started, and kept every charge, entry, history and account. Backups and a real mail relay weren't tried.

### Bugs, worst first

#### 1. On a long request, the Record screen's stakes pile up, and a tap marks the wrong one
- **Input:** 100–199 were staked before. Apex asks for them, and Cleo accepts. The crew doesn't set 103. On a phone, she taps the number 103 on the Record screen, and presses Record.
- **Right answer:** Each number can be read, and 103 is marked as not set. The screen says "Tap each stake that you didn't set", a request can have 500 points, and a firm pays only for repeats that the crew really set.
- **What it did:** The rows were drawn on top of each other, with the numbers mostly hidden. The screen said "99 of 100 set", but had marked 110. Apex was charged for 103, which wasn't set, and the field book has 110 as skipped. A tap a little lower on a number marks the stake two rows on.
- A phone is right with 42 points and wrong with 50, and a desktop is right with 100 and wrong with 150. With 500, on either, the numbers in view can't be read at all. The request's own screen draws 500 correctly.

#### 2. The map draws stakes at the wrong points, and leaves out the far end of the road
- **Input:** The road is 0–9,999. Ridge has 0–199 set with every odd point skipped, and Cleo enters 5,000–8,999. Someone opens the Road screen.
- **Right answer:** The slope lane has a sliver at 0–199, bare road up to the ruler's 5000, and stakes from there to 8,999. README.md calls it a map of what's staked along the road.
- **What it did:** On a desktop, 0–199 reached to about 4,500 on the ruler. The 4,000 stakes were drawn at about 7,200–9,400, and 5,000–7,200 was shown as "Never set". On a phone, part of 0–199 filled the whole lane, and the 4,000 stakes weren't shown at all. Nothing says that the lane is cut off.
- It also happens if the whole road is staked with 3% of its points skipped at random. The lane then stops near 7,450 on a desktop and 2,540 on a phone, under a ruler for the whole road. The page also scrolls sideways, and on a phone the bar of links is out of view.

#### 3. Dragging the Record screen's end can bring back a stake that was marked as not set
- **Input:** Apex has asked for 100–109, all repeats. Cleo taps 108 as not set, drags the last point in to 105, taps 102, and drags the end back to 109. She presses Record.
- **Right answer:** 102 and 108 are skipped, for $160. She never tapped 108 again, and the same two drags keep its mark if there's no tap between them.
- **What it did:** 108 was shown as set again, with "9 of 10 set", and Apex was charged $180.

#### 4. The Road screen can take 12 seconds to appear
- **Input:** The road is 0–9,999, with ten kinds. Each was staked along the whole road with every other point skipped, and there are 3,000 charges. The manager opens the Road screen on a desktop.
- **Right answer:** The ticket says that the screen answers within a second with 3,000 charges.
- **What it did:** The map and the trouble spots appeared after 12 to 14 s, and one step of the slider took 5 s. The server's two main queries took 0.3 s together. With 3% of the points skipped it took 1.1 to 1.2 s. Requests, Charges and the Field book each took 0.5 s or less. These times are without a GPU.

#### 5. Striking out an entry hides its note for good
- **Input:** Cleo enters 700–709 without a request, with the note "Offset 10 ft left, from BM-7". She strikes it out, with the reason "Wrong kind", and wants to write it again.
- **Right answer:** The field book still has the note. NOTES.md says that an entry is "never changed or erased", and the dialog says "It stays in the book".
- **What it did:** The Note column has only "Struck out by Cleo: Wrong kind". No screen or query gives the note to anyone. An entry for a request keeps its note in that request's history.

### For the owner to decide
Each of these was seen, and either follows from the written rules or isn't covered by them.
- **Editing a request's note lets two firms pay for one lost stake.** Apex and Ridge both ask for 100–109, and Ridge's are set. Abe then changes only his waiting request's note. The chief's warning goes, nothing has to be confirmed, and each firm pays $200.
- **Correcting an older replacement advises the chief to drop its charge.** If the stakes have been replaced again since, the correction is refused as suggested, with "Mark each as not set, or confirm that it was set a separate time". The other replacement came after the entry that's being corrected.
- **An entry can name a revision that was issued after its day, with no warning.** Cleo enters stakes from 20 days ago, and the form suggests Rev B, issued today. Apex then pays $200 for what was a design change.
- **A first entry can't be mended without striking each charge that rests on it,** even if the chief first writes the right one for the same early day. She's still told "The charge for entry 5 rests on this one".
- **Foremen read the chief's reason for a strike,** in the request's history, though they can't see the field book. Rita was sent "Apex is paying for them too". The Decline dialog says that the foreman will see the reason, and the Strike dialog doesn't.
- **Enter on a mistyped kind issues the revision, which can't be undone.** The manager types "Slo" and Enter, which adds Slope, and then "Crub" and Enter. That shows "No matches", and issues Rev B for slope alone.
- **Download ignores the search.** With "Each charge" narrowed to Ridge, the manager's spreadsheet still has Apex's charges, and could be sent on to Ridge.
- **A disabled manager's invitations still work.** One that they'd sent for a new manager was used after they were disabled, and gave full access. It does show under People.
- **After an upgrade, mending a note can turn no charge into $200.** Under 1f0594f or 714d80d, Apex's repeats are recorded and struck, Rev B is issued, and they're recorded again under Rev A, for nothing. Corrected as suggested in this release, they cost $200.
- **A request from 1f0594f, which has no cutoff, can be charged on stakes that were set after it.** Its reason is struck, so it's recorded for nothing. After the upgrade Cleo enters those stakes again, and correcting the request then charges $200.
