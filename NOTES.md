# Notes

## Open questions
- **Does a revision cover the whole job?** The spec speaks of "the current revision", so there is one for the whole road. A revision that only moves a drain therefore makes the next stake of every kind, at every point, a design change. That errs toward not charging.
- **Who pays when one firm destroys another's stakes?** The spec totals repeats by subcontractor, and the app can't know who ran a stake over. The firm that asks is charged. It can dispute that, and the project manager can waive it, but can't move it to another firm.
- **When is a point's class decided?** History can change between asking and staking. A point is only charged if it was a repeat at both times.

## Rules that always hold

### Who may see and do what
| | Foreman | Crew chief | Project manager |
|-|-|-|-|
| See the kinds of stake, their prices, the revisions and what's staked on the road | yes | yes | yes |
| See requests and charges | their own firm's | all | all |
| See the field book, which is the record of what was set | no | yes | yes |
| Ask for stakes, change or withdraw a waiting request, and dispute a charge | for their own firm | no | no |
| Accept or decline a request, and write in the field book | no | yes | no |
| Set up the job, issue revisions, invite people, and uphold or waive a charge | no | no | yes |

Nobody gets in without an invitation, and a foreman who has no firm sees nothing of the job.

### Sorting
- Each requested point falls in exactly one class: new, redesigned or repeat.
- A point is a repeat only if the same kind of stake was already set there under the current revision.

### Requests
- Once the crew accepts a request, nobody can change what it asks for or its price, and no foreman can change it at all.
- A request stays with the firm that made it, and is never deleted.

### Charges
- A foreman never sees another firm's requests or charges.
- A firm pays only for repeats that it asked for and that the crew really set.
- A firm never pays more than its foreman was shown when they sent the request.
- A request is charged at most once, and a charge's points and price never change.

### The record
- A revision is never changed or taken back.
- Only a crew chief writes in the field book.
