# Notes

## Open questions
- **Does a correction that an earlier release saved also count as written when it was first recorded?** It's taken to, since otherwise mending its note once more would change other requests. No saved charge changes. But an open request that such a correction had made free gets back its quoted repeats at the upgrade, and one that was recorded for less gets them back if it's corrected.

## Rules that always hold

### Who may see and do what
| | Foreman | Crew chief | Project manager |
|-|-|-|-|
| See the kinds of stake, their prices, the revisions, what each covers and what's staked on the road | yes | yes | yes |
| See requests, charges and the trouble spots that those make | their own firm's | all | all |
| See the field book, which is the record of what was set | no | yes | yes |
| Ask for stakes, change or withdraw a waiting request, and dispute a charge | for their own firm | no | no |
| Accept or decline a request, and write in the field book | no | yes | no |
| Set up the job, issue revisions, invite people, and uphold or waive a charge | no | no | yes |
| Change anyone's name, including their own, from the list of people | no | no | yes |

Histories show people's names as they are today. Nobody gets in without an invitation, and a foreman who has no firm sees nothing of the job.

### Revisions
- A stake is one kind at one point. A revision covers the whole job, or 1 to 20 parts. A part is a run of points on the road, with every kind of stake or with one or more of the job's kinds, each chosen once. Parts may overlap.
- "The whole job" and "every kind" include the points and kinds that are added later.
- The first revision covers the whole job, and so does each that an earlier release saved.
- A revision is never changed or taken back. Nor is what it covers, even if the road changes.
- A revision never changes the class or the cost of a stake that it doesn't cover.
- Issuing a revision never makes a point a repeat, and never alters a charge.

### Sorting
- Each requested point falls in exactly one class: new, redesigned or repeat.
- A point is a repeat only if the same kind of stake was already set there under that stake's current revision, when the request was sent or last changed.
- A stake's current revision is the latest that covers it. An entry names one revision, and each of its stakes counts as set under the latest that covers that stake, up to and including the one named.
- So revisions are always compared stake by stake. Two have the *same drawings* for a stake if the latest that covers it, up to each of them, is the same.

### Requests
- Once the crew accepts a request, nobody can change what it asks for or its price, and no foreman can change it at all.
- A request stays with the firm that made it, and is never deleted.
- Only an accepted request can be staked. One that's withdrawn or declined never changes again.

### Charges
- A foreman never sees another firm's requests or charges.
- The firm that asks pays, whoever destroyed the stake. It can dispute that, and the manager can waive the charge, but can't move it to another firm.
- A firm pays only for repeats that it asked for and that the crew really set.
- A point is charged only if it was a repeat both when it was asked for and when it was recorded, apart from the corrections below. So if two firms ask for the same new stake and the crew sets it twice, neither pays.
- A firm never pays for a point that its foreman was shown as free, or at a higher price than they were shown, on the form that last sent or saved the request. Only the form counts. The request's own screen can show a repeat as free for a while, after its reason is struck or a correction names other drawings, and a later entry can bring it back.
- So Send or Save is refused if any point is now a repeat that the form didn't show as one, or if the price of its repeats has risen. The form says why, keeps what was typed, and shows the fresh strip. A point that has become free is no reason to refuse.
- No firm pays for a stake whose drawings changed between the setting that made it a repeat and its request's first recording.
- Every repeat on a staked request's strip is charged, unless the crew skipped it.
- A request has at most one charge, whose points and price never change. It only goes if its entry in the field book is struck out.
- A request can't be recorded while any of its repeats has been replaced since it was sent or last changed, until the chief marks each as not set or confirms that it was set a separate time. A confirmed one is charged as usual. The Record screen names them, and foremen are told nothing of the replacement or the confirmation.
- Once the manager has waived a request's charge, nothing is owed on that request unless a manager brings it back. But a charge that an earlier release made owed again stays until it's waived or corrected. Its history shows a waiver before a strike.

### Corrections
A correction strikes out a request's entry, which reopens the request, and then records it again. These hold however many times that's done.
- Revisions that were issued after a request was first recorded don't free its repeats by themselves. A correction keeps each repeat whose drawings, in the revision that it names, are those that it was quoted under. The rest become design changes, and so do those that a revision freed before the first recording.
- While it's reopened, its strip and cost show those repeats, but it adds nothing to the totals.
- Its new charge takes the standing that its last charge had, even if a recording in between had no charge. The one exception is an upheld charge that gains a point, even in place of another. That becomes an ordinary charge, which the firm may dispute afresh.
- A correction counts as written when its request was first recorded for that same day. So it's earlier than each request that was sent after that, it keeps its place as a repeat's reason, and a charge can rest on it. Any other entry counts from when it's written.
- Correcting only the note on a request's entry changes no other request's strip or cost.
- If nothing else has changed, a correction that's recorded as suggested has the same points, amount and month as the charge that it replaces.

### The map
- It shows every stake where the ruler says it is, to within two pixels, and the whole range fits without scrolling sideways.
- Stretches that are too thin to draw may be merged, but the counts stay exact, and narrowing the map shows them.

### Trouble spots
- A stake has been replaced once for each charge that includes it, under any revision, even a disputed or waived one. A charge whose entry is struck out no longer counts. For a foreman, only their own firm's charges count.
- Stakes that are off the road, since it was shortened, are still listed.
- A trouble spot is a longest unbroken run of one kind whose stakes have all been replaced the same number of times, and at least twice.
- Its figures agree with the charges behind it. They're that number, the latest day on which any of its stakes was replaced, and what's owed for those stakes alone, at each charge's own price.

### The record
- The Record screen saves just the marks that the chief made or that it rightly suggested. A stake that's tapped as not set stays so until it's tapped again, wherever the ends are dragged.
- At any length, each of its numbers can be read, with scrolling if need be, and a tap on a stake or its number marks that stake alone.
- No line of a request's history is ever changed, lost or shown twice. That includes disputes and rulings.
- Only a crew chief writes in the field book. An entry can be struck out, but never changed or erased.
- A staked request has just one entry that stands, for the kind and the run that it asked for. No other request has one.
- An entry can't be struck out while it's the only reason that a later charge's points were repeats, even if the two entries name different revisions.

## Other rules
- A request has up to 500 points, and a road up to 10,000. Points are whole numbers from 0 to 99,999.
- A foreman can send or change up to 500 requests in any 24 hours.
- A firm can't ask for a stake that one of its open requests already asks for.
- Saving a change to a waiting request sorts and prices it afresh, even if nothing was edited. Otherwise it keeps the price that it was sent at.
- A revision that's issued before a request is first recorded frees the repeats that it covers, which become design changes. If the crew works from an older revision, that frees the repeats whose drawings differ.
- A revision's form shows how many of the map's current stakes would go out of date, and how many repeats on open requests it would free, at their quoted prices. A stake that two requests ask for counts for each, and a reopened request's don't count. If the road has been shortened, the count of stakes leaves out those now off it, though their repeats on open requests still count. The form can't be sent until those figures have come, but isn't refused if they've just changed.
- A repeat's reason names the first entry in the field book that set it from those drawings, by that entry's day and the revision that it names. On the request form, a design change's reason also names the stake's current revision.
- Stakes that are set after a request was sent or last changed don't alter its strip. An entry that counts as written later only alters it if its day had by then ended everywhere.
- Striking an entry frees the open requests that rested on it. If it's corrected for the same day, or written again for such an earlier day, their repeats come back, up to what was quoted.
- A request that's recorded while its reason is struck stays free. So the refusal to strike an entry that a charge rests on says to strike the charge's entry first, and to record that again last.
- An open request warns of its stakes that have been set since it was sent. Only the crew and the manager are told of those that were set again.
- A repeat has been replaced if an entry that stands set it from the drawings that the request was quoted under. A confirmation lapses if it's replaced once more, and a correction has to confirm it again.
- Recording closes a request. Skipped points are neither charged nor counted as set, and have to be asked for again.
- The Record screen suggests the latest revision and today. For a correction, it suggests the revision, the day and the skipped points of the entry that was struck last, but not its note or its confirmations.
- A Record screen that missed a strike starts over from the struck entry once it has caught up, just like one that stayed in view. A record that it sends before then is refused.
- The request form keeps its cost and its buttons in view, however long the strip is.
- A record that's half made stays on the chief's device until it's saved, canceled or discarded.
- The crew can decline a request even after accepting it, with a reason.
- Stakes that the chief records without a request are free, and count as history.
- A charge is owed, even while it's disputed, unless it's waived. A waived one still counts toward its firm's repeats.
- A charge can be disputed once, unless a correction adds a point after it's upheld. The manager can waive any charge, and bring back a waived one.
- Where an earlier release struck out a charge, the next recording goes by the request's history. It keeps a waiver, and if this release has never seen a charge on that request, its last dispute or upholding.
- A charge belongs to the month in which its stakes were set.
- The map only merges stretches of under a thousandth of what it shows, with their short neighbors. Even a lone stake gets a mark, which is dimmer the less of it is staked, but a gap that thin may not show.
- The Road screen lists ten trouble spots at most, whatever stretch the map shows, and says how many more there are. The most often replaced come first. Ties go to the most owed, then the lowest first point, then the map's order of kinds.
- A request can't be needed on a past day. Its stakes can't be recorded for a future day, or one before it was sent or last changed. Any date that's today somewhere counts as today.
- Subcontractors and kinds of stake can be renamed, but not removed.
