# Who Pays for Restaking

A survey crew's request desk for a highway job. It sorts every stake that's asked for into first-time work, a design change, or a replacement that a subcontractor pays for.

- **Foremen** ask for a kind of stake along a run of points. As they type, they see a strip of new, redesigned and repeated points, with the reason for each and the cost. They can dispute a charge.
- **The crew chief** accepts a request, which locks it, and then records the points that were really set and the revision that was used. If a lost stake has just been replaced for another request, they have to skip it or confirm that it was set again. A wrong entry in the field book is struck out, and never erased, and recording its request again starts from that entry and keeps the manager's ruling.
- **The project manager** sets up the job and issues revisions. Each covers the whole job or just some stakes, and its form first shows what it would put out of date and free. They see the repeats totaled by subcontractor, for a month or the whole job. They uphold or waive charges, and can download them. Only they can change someone's name.
- **Everyone** has a map of what's staked along the road, and under it the ten worst trouble spots, where stakes keep getting lost. A foreman's go by their own firm's charges alone.

[NOTES.md](NOTES.md) has the rules and any open questions.

## Known limits
[REVIEWS.md](REVIEWS.md) has an example of most of these, among all that reviews have found.

**A firm can pay too much**
- Two requests can both pay for one lost stake, with nothing to confirm. That happens if a waiting one is edited, even just its note, after the other is set. It also happens if the first was recorded before it was really set, the second was then sent, and the first is corrected for the same day.
- An entry can name a revision that was issued after its day, and the form suggests the latest. A design change is then charged as a repeat.
- A request's screen can show no charge while its reason is struck, and be charged once that's written again. An entry that's written late can likewise raise a charge at its next correction, up to the quote.
- A half-made record isn't put back by itself on a later day. Every point shows as set until the chief presses "Continue here".
- Undoing a waiver upholds the charge, so the firm can't dispute it even if it never had.

**A charge can be lost**
- A request that's recorded while its reason is struck is free, so corrections have to be recorded in the order that the refusal gives.
- A chief can cancel even an upheld charge without the manager, by striking its entry and declining the request.
- A request for new stakes stays free however long it's left open, even if they're set and lost meanwhile.
- Correcting an older replacement asks the chief to skip or confirm any stake that has been replaced since. Skipping it drops a charge that was due.

**Something can mislead**
- Foremen read the chief's reason for striking their request's entry, and the dialog doesn't say so. An entry with no request loses its note from every screen once it's struck.
- On a revision's form, Enter on a mistyped kind issues the revision without that kind, and it can't be taken back.
- The spreadsheet ignores the search, so it has every firm's charges.
- A disabled manager's invitations still work until they're withdrawn.
- With thousands of charges of one kind, striking an entry takes seconds, and may be refused as too much work.

**After an upgrade**
- Correcting a request that an earlier release recorded can turn no charge into one.
- A request that was saved without a cutoff is never warned of a replacement, and can be charged on stakes that were set after it was sent.

## Starting it
It's written in Stet, and needs Node 22.15 or later to develop, and Chromium for some of its tests.

    ADMIN_EMAIL=you@example.com ADMIN_PASSWORD=a-long-password stet run --watch

Open http://127.0.0.1:8081 and sign in with those, as the project manager. Under Job, enter the road, a revision, the kinds of stake and the subcontractors. Then invite a crew chief and the foremen. `stet run` prints the mail that has each invitation's link. With no settings the server starts too, but has no accounts.

    stet prove --thorough
    stet test --thorough --scripts

To read the code, begin with src/sorting.stet, which decides each point's class, and src/drawings.stet, which says which revisions have the same drawings for a stake. src/rules.stet has the rules that every change has to pass, and src/access.stet says who may see what. The page is in site/, and share/ is used by both.

## What's proved and what's tested
The proofs take Stet's store and libraries on trust. They say nothing of a call that panics, and none shows that a valid call is accepted. The rules below are about the server, and not the page.

Below, a request is *asked* when it's sent or last changed, and an entry *stands* until it's struck out. A correction counts as *written* when its request was first recorded for that same day. An entry is *earlier* than a request if it was written before the request was asked, or is dated on a day that had by then ended in every time zone. Any other entry is *later*, even if its stakes were really set first. So an entry whose day is corrected, or one with no request that's struck and entered again, can become later than a request from that day or the next, whose repeats then become free.

### Proved
**Strips and quotes** (src/sorting.stet, src/state.stet, src/requests.stet)
- When a request is asked, each of its points gets exactly one class. It's a repeat just when the field book has the same kind set there under that stake's current revision, and new just when it has none of that kind there.
- Its quote has the kind's price and the revision that was issued last. It's saved only if the page reports having shown each of its repeats, at that price or more. That check refuses nothing else.
- On an open request's screen, a point is a repeat just when it was quoted as one, no revision has covered it since, and an earlier entry that stands still makes it one. Revisions that came after the request was first recorded don't count.
- When the request is recorded, the point stays a repeat only if the crew also used the drawings that it was quoted under. A closed request shows its saved strip.

**Revisions** (src/revision_rules.stet, src/drawings.stet, src/job.stet)
- Two revisions count as the same drawings for a stake just when the latest that covers it, up to each of them, is the same one.
- Issuing a revision saves it with the coverage that was sent, and changes nothing else, so it alters no charge and no quote. The check on its coverage refuses only what NOTES.md rules out.
- A new revision turns no point into a repeat. A stake that it doesn't cover keeps its class on new and saved requests, and is charged for as it would have been, whether the crew names the new revision or an older one. This isn't proved for a request that an older release recorded, and it assumes that nothing saved names a revision that's still to come.
- Each point that a recording charges for was set by an earlier entry, and no revision covered it between that entry's revision and the request's first recording.

**Replacements and histories** (src/replacements.stet, src/crew.stet, src/board.stet)
- An open request's repeat counts as replaced just when a later entry that stands has set it from the same drawings. It's never charged for unless the page reports that the chief confirmed that point. A foreman's screen is never sent the list of replaced repeats.
- A request's screen is sent each line of its saved history once, in order, with its person's name as it is today.

**Corrections** (src/correction_rules.stet, src/board.stet)
- A correction with the struck entry's revision, day and skipped points is charged for the same points, at the same price and on the same day. That's proved only if nothing else at all happens on the job between the first recording and the second. Other entries that are written or struck meanwhile can raise the charge or remove it.
- Striking out a request's entry, however old, and recording it again with the same revision, day and skipped points changes no other request, its strip or its charge. That's proved if nothing happens between the strike and the recording. That its reasons and warnings stay too, and that striking two entries and recording both keeps a charge, are only tested.
- Starting the Record screen from the struck entry is only tested.

**What no mutation can do,** including one that's added later (src/rules.stet)
- Only a firm's own foreman sends, changes or withdraws its request, and only while it's waiting. Only a crew chief accepts, declines or stakes one. Only an accepted one is staked, and a withdrawn or declined one never changes.
- Nobody alters an accepted request's order or price, deletes a request, or gives it to another firm.
- A staked request has one entry that stands, for its kind and run, and that isn't dated before the request was asked, though time zones allow it to be a day early. Its firm is charged for every repeat on its strip that the entry doesn't skip, and for nothing else. No other request has a charge.
- No charge is for a point that was quoted as free, or at any price but the quote's. Its points and price never change, and it goes just when its entry is struck out. Recording the request again makes a new charge, which can have other points.
- Through a correction, a request keeps the revision that was current at its first recording, and its charge stays disputed, upheld or waived. But an upheld charge that gains a point becomes an ordinary one. If the manager's last ruling was a waiver, the new charge is always waived.
- A request's history, with its disputes and rulings, is only added to. A change adds at most one line, at its end, which has the caller and the time of that change.
- Only its own firm disputes a charge, only a manager decides on one, changes a name or sets up the job, and only a crew chief writes in the field book. Revisions never change, and firms and kinds aren't removed.
- The first revision covers the whole job. A later one covers that or 1 to 20 parts, each on the road and with at least one of the job's kinds, or with every kind. No entry names a revision that's still to come.
- An entry can only be struck out, and not while it's the only reason for a point that's charged. Only an entry that's earlier than the charged request, and was written before the charge's own, counts as a reason.

**Totals** (src/charges.stet)
- A statement lists once each charge of its month that the user may see, with the right firm, day, repeats, amount and what's owed. It lists no other.
- A firm's repeats, and what it owes, has in dispute and has had waived, are each the sum over its own saved charges.
- In each of those columns, the months that are offered add up to the whole job.

**Trouble spots** (src/trouble.stet)
- Each one that's sent is a longest run of one kind whose stakes are each in the same number of the saved charges that the user may see, and in at least two. It has that number, those charges' latest day, and what's owed for just its stakes, at each charge's own price.
- Every such run is counted once. The first ten are sent, in the order that NOTES.md gives, with the number that are left. The last tie goes by the kinds' ids, and that the map has that order too is only tested.
- The figures assume that each charge belongs to its request's firm and has no point twice, which the rules above keep true.

**Privacy** (src/access.stet, src/privacy.stet)
- A query can read a saved request or charge through just one function, which gives a foreman only their own firm's. The field book shows every firm's trips, and keeping foremen out of it is only tested.
- Adding, altering or removing another firm's charge changes no reply or refusal that a foreman gets from the statement, the list of requests, a request's screen, the count of disputes, the trouble spots, or disputing a charge. That covers the charge alone, and not the request and the entry that come with it.

### Checked when the server starts
The proofs are about this release's changes. Rows that another release saved are checked for requests, entries and charges that disagree, and the server won't start if any do. The other rules aren't checked on those rows. A request that was saved without a cutoff (src/state.stet) is compared with the whole field book, including stakes that were set after it was sent, and its repeats never count as replaced. One that an older release recorded goes by the times in its history for its first recording's revision, and one whose charge that release struck out goes by its history and the struck entry for its standing. Both of those are only tested.

### Only tested
- That valid calls succeed, and that an entry has the day, the revision and the skipped points that the chief gave.
- That a request is refused if it overlaps another of its firm's, and the other limits on dates, sizes and requests in a day.
- The strips and costs in the list of requests, the cost, the reasons and the warning on a request's screen, and the road's map.
- The figures on a revision's form, the words for what each revision covers, and what the Record screen suggests for a correction.
- That the Record screen saves just the marks that any taps and drags made, and that one which was hidden or offline catches up with a strike, and is refused until then.
- In Chromium, from 320 to 1,280 pixels wide, that each stake of a long request can be tapped, and that the map draws each stretch within two pixels of its points.
- That each screen's query takes under a second with 100 revisions of 20 parts, 3,000 requests and 10,000 points (test/revised_job.sh), and that the Road screen's do together with 3,000 charges (test/charged_job.sh).
- That no export at all lets a foreman tell whether another firm has a request or a charge, how large that is, whether it's for their own request's repeats, or whether it's disputed, upheld, waived or struck out. Stakes that are set for the first time from their drawings do show, without their firm. How long a reply takes isn't compared.
- That each step adds the right line to a request's history. The rules about an entry's day and about a waiver rely on that.
- That a confirmation lapses if its stake is replaced once more, and that a ruling from a stale screen is refused.
- Which roles may read the field book and the lists of people and firms.
- All that the page shows and sends, including its grand totals and the spreadsheet, and what happens with stale screens, races, lost replies, crashes and restarts.

src/busy_jobs.tests plays generated jobs with several requests open at once, changes, new prices, revisions of the whole job or of parts, strikes, rulings, corrections, confirmations and two months. After each move, it compares what was refused, every request, the accepted ones' warnings, the map, the trouble spots, each revision's figures and every total with the plain model in src/ledger.tests. It also mends the note on each request's entry that can be struck, and compares every other request's screen before and after.

## The page's parts
It uses Stet's look, data tables, dialogs, toasts, tabs, menus, tooltips, range slider and icons, and the combobox's MultiSelect for a part's kinds. It leaves out extra/zoomable, since the road's map should stretch only lengthwise and keep its labels' size, and the combobox where just one kind or firm is chosen, since a job has few enough for a plain select. The revisions are a list and not a data table, since each is a few lines of words in a fixed order.

## Putting it online
Stet's pages are experimental, and `stet doc KNOWN.pages` lists their known bugs.

For a hosting service, run `stet release --verify --target x86_64-linux-gnu` and then `stet deploy docker`, which adds a Dockerfile and out/backup. Ship everything in out/, and give it these settings. `stet doc DEPLOY BACKUPS` has the rest.
- HOST=0.0.0.0 serves other machines, and PORT is 8080 by default. HOSTS lists the names that people call it by, separated by commas, such as notes.example.com or a router's nas.lan or nas.fritz.box. The server refuses any other, apart from an address or a local name such as localhost.
- STET_BEHIND_PROXY=https says that a proxy in front of it handles TLS. With no proxy, as on a local network, set it to `none`. Passwords and cookies then travel unencrypted.
- DATA is the folder that it saves in, which has to be on a disk that lasts. After the first start, set DATA_THERE=1, so that it won't start empty if that disk is missing. Back it up with `out/backup --from FOLDER --to NEW_FOLDER`, and never with cp.
- ADMIN_EMAIL and ADMIN_PASSWORD add a project manager. Use an address that's yours, since its mail can reset the password. Managers can demote or disable each other. If none can sign in, a new address adds another.
- SMTP is the mail relay's HOST:PORT, and SMTP_LOGIN is user:password@HOST if it needs a login. MAIL_FROM is the sender's address, and SITE_URL is where a mail's links lead.
