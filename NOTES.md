# Notes

## Open questions
There are none.

## Rules that always hold

### Who may see and do what
| | Foreman | Crew chief | Project manager |
|-|-|-|-|
| See the kinds of stake, their prices, the revisions, what each covers and what's staked on the road | yes | yes | yes |
| See requests, charges and the trouble spots that those make | only their own firm's | all | all |
| See the field book, which is the record of what was set | no | yes | yes |
| Ask for stakes, change or withdraw a waiting request, and dispute a charge | for their own firm | no | no |
| Accept or decline a request, and write in the field book | no | yes | no |
| Set up the job, issue revisions, invite people, and uphold or waive a charge | no | no | yes |
| Change anyone's name, including their own, from the list of people | no | no | yes |

Nobody gets in without an invitation, and a foreman who has no firm sees nothing of the job.

### Revisions
- A stake is one kind at one point. The first revision covers the whole job, and a later one covers that or 1 to 20 parts, which may overlap. A part is a run of points on the road, with every kind of stake or with one or more of the job's kinds, each chosen once. "The whole job" and "every kind" include the points and kinds that are added later.
- A revision is never changed or taken back. Nor is what it covers, even if the road changes.
- A stake's current revision is the latest that covers it. An entry names one revision, and each of its stakes counts as set under the latest that covers that stake, up to and including the one named. Two revisions have the *same drawings* for a stake if that gives the same one for both.
- Issuing a revision never makes a point a repeat, never alters a charge, and never changes the class or the cost of a stake that it doesn't cover.

### Sorting
- Each requested point falls in exactly one class: new, redesigned or repeat.
- A request is *asked* when it's sent or last changed. A point is a repeat only if the same kind of stake was already set there by then, under that stake's current revision. An entry that set it so is a *basis* of the repeat.
- A request is sorted only by the entries within its *cutoff*. Those are the ones that count as written before it was asked, or whose day had by then ended everywhere.
- No firm pays for a stake whose drawings changed between its basis and its request's first recording. So a revision that's issued before that recording turns the repeats that it covers into design changes. So does a crew that works from a revision whose drawings differ from those that were quoted.

### Requests
- Once the crew accepts a request, nobody can change what it asks for or its price, and no foreman can change it at all.
- A request stays with the firm that made it, and is never deleted. Only an accepted one can be staked, and one that's withdrawn or declined never changes again.
- A staked request has just one entry that isn't struck out, for the kind and the run that it asked for. No other request has one.
- No line of a request's history is ever changed, lost or shown twice. That includes disputes and rulings. It shows people's names as they are today.

### Charges
- The firm that asks pays, whoever destroyed the stake. The manager can't move a charge to another firm.
- A firm pays for every repeat on its staked request's strip that the crew really set, and for nothing else. A point has to be a repeat both when it's asked for and when it's recorded, so if two firms ask for the same new stake and the crew sets it twice, neither pays.
- A firm never pays for a point that its foreman was shown as free, or at a higher price than they were shown, on the form that last sent or saved the request. So Send or Save is refused if a point has since become a repeat, or the price of its repeats has risen, but not because a point has become free. The form says why, keeps what was typed, and shows the fresh strip. Only the form counts, and not the request's own screen.
- A request has at most one charge, whose points and price never change.
- Once the manager has waived a request's charge, nothing is owed on that request unless a manager brings it back. "Data from earlier releases" has the one exception.

### Replaced repeats
- A repeat has been *replaced* if an entry that's outside its request's cutoff, and isn't struck out, set it from the drawings that the request was quoted under.
- The request then can't be recorded until the chief marks each such repeat as not set, or confirms that it was set a separate time, in which case it's charged as usual. A confirmation lapses if the stake is replaced once more, and a correction has to confirm it again.
- An open request warns of its stakes that have been set since it was asked, and the Record screen names the replaced repeats. Foremen are told nothing of a replacement or a confirmation.

### Striking out an entry
- An entry can be struck out, but never changed or erased. If it's for a request, that reopens the request and removes its charge. Nothing else removes a charge.
- It frees the repeats on open requests that had no other basis. They come back, up to what was quoted, with any new entry that's a basis for them. A request that's recorded meanwhile stays free.
- An entry can't be struck out while it's the only basis of a point in a later charge, even if the two entries name different revisions. The refusal says to strike the charge's entry first, and to record that again last.

### Corrections
A *correction* strikes out a request's entry and records the request again. These hold however many times that's done.
- While the request is reopened, its strip and cost show its repeats, but it adds nothing to the totals.
- Revisions that were issued after its first recording don't free its repeats by themselves. A correction keeps each repeat whose drawings, in the revision that it names, are those that it was quoted under. The rest become design changes, and so do those that a revision freed before the first recording.
- Its new charge takes the *standing* of its last one, which is charged, disputed, upheld or waived, even if a recording in between had no charge. The one exception is an upheld charge that gains a point, even in place of another. That becomes an ordinary charge, which the firm may dispute afresh.
- A correction counts as written when its request was first recorded for that same day, even if an earlier release saved it. Any other entry counts from when it's written. So correcting only the note changes no other request's strip or cost, and a charge can have a correction as its basis.
- The Record screen suggests the revision, the day and the skipped points of the entry that was struck last, but not its note. If nothing else has changed, recording that gives the same points, amount and month as the charge that it replaces.
- A Record screen that missed a strike starts over from the struck entry once it has caught up. A record that it sends before then is refused.

### The Record screen
- It saves just the marks that the chief made or that it rightly suggested. A stake that's tapped as not set stays so until it's tapped again, wherever the ends are dragged.
- At any length, each of its numbers can be read, with scrolling if need be, and a tap on a stake or its number marks that stake alone.

### The map
- It shows every stake where the ruler says it is, to within two pixels, and the whole range fits without scrolling sideways.
- It only merges stretches of under a thousandth of what it shows, with their short neighbors. The counts stay exact, and narrowing the map shows them. Even a lone stake gets a mark, which is dimmer the less of it is staked, but a gap that thin may not show.

### Trouble spots
- A stake counts as replaced once for each charge that includes it, under any revision, even a disputed or waived one. For a foreman, only their own firm's charges count.
- A trouble spot is a longest unbroken run of one kind whose stakes have all been replaced the same number of times, and at least twice. It's listed even if the road has been shortened and it's now off the end.
- Its figures agree with the charges behind it. They're that number, the latest day on which any of its stakes was replaced, and what's owed for those stakes alone, at each charge's own price.

## Other rules

### Setting up
- A road has up to 10,000 points, which are whole numbers from 0 to 99,999.
- Subcontractors and kinds of stake can be renamed, but not removed.
- A revision's form shows how many of the map's current stakes would go out of date, and how many repeats on open requests it would free, at their quoted prices. A stake that two requests ask for counts for each, and a reopened request's don't count. If the road has been shortened, the count of stakes leaves out those now off it, though their repeats on open requests still count. The form can't be sent until those figures have come, but isn't refused if they've just changed.

### Asking
- A request has up to 500 points, and a foreman can send or change up to 500 requests in any 24 hours.
- A firm can't ask for a stake that one of its open requests already asks for.
- A request can't be needed on a past day. Any date that's today somewhere counts as today.
- Saving a change to a waiting request sorts and prices it afresh, even if nothing was edited. Otherwise it keeps the price that it was sent at.
- The *reason* that's shown for a repeat names its first basis, by that entry's day and the revision that it names. On the request form, a design change's reason also names the stake's current revision.
- The request form keeps its cost and its buttons in view, however long the strip is.

### Recording
- The crew can decline a request even after accepting it, and has to say why.
- A first recording is suggested the latest revision and today. Its day can't be in the future, or before the request was asked.
- A record that's half made stays on the chief's device until it's saved, canceled or discarded.
- Recording closes a request. Skipped points don't count as set, and have to be asked for again.
- Stakes that the chief records without a request are free, and count as set.

### Totals
- A charge is owed, even while it's disputed, unless it's waived. A waived one still counts toward its firm's repeats.
- A firm can dispute a charge once. The manager can waive any charge, and bring back a waived one.
- A charge belongs to the month in which its stakes were set.
- The Road screen lists ten trouble spots at most, whatever stretch the map shows, and says how many more there are. The most often replaced come first. Ties go to the most owed, then the lowest first point, then the map's order of kinds.

### Data from earlier releases
- A revision that was saved without a coverage covers the whole job.
- A request that was saved without a cutoff is sorted by the whole field book, so its repeats never count as replaced.
- A request that was recorded without saving the latest revision goes by the times in its history to find it.
- Where an earlier release struck out a charge, the next recording goes by the request's history. It keeps a waiver, and if this release has never seen a charge on that request, its last dispute or upholding.
- A waived charge that an earlier release made owed again stays owed until it's waived or corrected. Its history shows a waiver before a strike.
