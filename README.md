# Who Pays for Restaking

On a highway job, a survey crew sets the stakes that show where to build. Stakes get run over, and someone has to pay to set them again. This web app is the crew's request desk, and it works out who pays.

It compares each point that's asked for with the *field book*, which has an *entry* for each trip that the crew has made. A point is *new* if that kind of stake was never set there, *redesigned* if its drawings have been revised since, and otherwise a *repeat*. The firm that asks pays for the repeats, and for nothing else.

- **Foremen** ask for stakes, and see a strip of their points and the cost before they send the request. They can dispute a charge.
- **The crew chief** accepts a request, and then records the points that were really set. To correct an entry, they strike it out and record the request again.
- **The project manager** sets up the job, issues revisions, and upholds or waives charges. They see the totals by subcontractor, for a month or the whole job, and can download the charges.

Everyone also has a map of what's staked, with a list of the trouble spots where stakes keep getting lost. [NOTES.md](NOTES.md) has the full rules.

## Trying it
You need Stet, and Node 22.15 or later. Start the server from this folder. It saves in data/, and this example assumes that there's nothing there yet.

    ADMIN_EMAIL=pat@example.com ADMIN_PASSWORD=a-long-password stet run

1. Open http://127.0.0.1:8080, and sign in with that address and password. You're the project manager.
2. Go to **Job**. Enter the name `Route 9` and the points `0` and `999`, and press **Save the road**. Press **Issue a revision**, name it `Rev A`, and press **Issue it**. Add the kind `Slope` at `20` dollars, and the subcontractor `Ridge Grading`.
3. Press **Invite people**, and then **Invite someone**. Invite `Cleo`, at `cleo@example.com`, as a crew chief. Then invite `Rita`, at `rita@example.com`, as a foreman for Ridge Grading. The server prints each invitation's link instead of mailing it.
4. Open Cleo's link, set the password `a-long-password`, and sign in as her. Go to **Field book**, and press **Record other stakes**. Choose Slope from `100` to `104`, and press **Record**. Those five stakes now count as set.
5. Open Rita's link, and sign in as her in the same way. Press **Ask for stakes**, and choose Slope from `100` to `107`. The form shows 3 new points and 5 repeats, and says "Your firm pays up to $100.00". Press **Send request**.
6. Sign out from the menu under her name, and sign in as Cleo. Open **Slope 100–107**, press **Accept**, and then press **Record stakes**. Tap stake 104 to mark it as not set, and press **Record**. The request now says "Ridge Grading pays $80.00".
7. Sign in as the manager again, and go to **Charges**. Ridge Grading has 4 repeats, and owes $80.00.

## What's proved and what's tested
The proofs cover the server and not the page. They take Stet's store and libraries on trust, and they don't show that a valid call is accepted or that it can't panic. The exact conditions are beside each claim in the code.

These things are proved:
- When a request is sent, each of its points gets exactly one class. It's a repeat just when the field book has that kind set there under that stake's current revision.
- Only a firm's own foreman can change what a request asks for, and only until the crew accepts it. Only a crew chief writes in the field book, and only a manager rules on a charge.
- A firm is charged for just the repeats on its final strip that the entry doesn't skip. It never pays for a point that it was quoted as free, or at another price.
- A request is only saved if the page reports having shown its repeats, at that price or more. If a repeat is replaced while the request is open, it's only charged if the page reports that the chief confirmed it.
- Issuing a revision alters no charge. It makes no point a repeat, and leaves the class of any stake that it doesn't cover, though that isn't proved for a request that an earlier release recorded.
- An entry can only be struck out, and not while it's all that made a charged point a repeat. A request's history is only added to, and a waiver outlasts a correction.
- Correcting only an entry's note changes no other request's strip or charge, if nothing else happens between the strike and the new recording.
- The totals and the trouble spots that the server sends agree with the saved charges.
- A foreman's queries can't read another firm's request or charge. Keeping foremen out of the field book, which shows every firm's trips, is only tested.

The proofs are about what this release saves. When the server starts on an earlier release's data, it checks only that the requests, entries and charges agree, and stops if they don't.

The rest is only tested. That includes everything that the page shows and sends, the map, the costs and reasons on the request screens, a revision's forecast, the limits on sizes and dates, and the handling of earlier releases' data. Tests also cover races, stale screens, lost replies and crashes, and check that no reply gives away another firm's requests or charges. Generated jobs are compared with a plain model after every move, and the main queries have to answer within a second with 3,000 requests. Chromium is the only browser that has been tried.

## Known limits
**A firm can pay too much**
- Two requests can both pay for one lost stake, with nothing to confirm. That happens if a waiting one is edited, even just its note, after the other is set. It also happens if the first was recorded before it was really set, the second was then sent, and the first is corrected for the same day.
- An entry can name a revision that was issued after its day, and the form suggests the latest. A design change is then charged as a repeat.
- A request's screen can show no charge while the entry behind its repeats is struck out, and be charged once that's written again. An entry that's written late can likewise raise a charge at its next correction, up to the quote.
- A half-made record isn't put back by itself on a later day. Every point shows as set until the chief presses "Continue here".
- Undoing a waiver upholds the charge, so the firm can't dispute it even if it never had.

**A charge can be lost**
- A request that's recorded while the entry behind its repeats is struck out is free, so corrections have to be recorded in the order that the refusal gives.
- A chief can cancel even an upheld charge without the manager, by striking its entry and declining the request.
- A request for new stakes stays free however long it's left open, even if they're set and lost meanwhile.
- Correcting an older replacement asks the chief to skip or confirm any stake that has been replaced since. Skipping it drops a charge that was due.

**Something can mislead**
- Foremen read the chief's reason for striking their request's entry, and the dialog doesn't say so. An entry with no request loses its note from every screen once it's struck.
- On a revision's form, Enter on a mistyped kind issues the revision without that kind, and it can't be taken back.
- The spreadsheet ignores the search, so it has every firm's charges.
- An entry can't be struck out until each later charge that rests on it has been, even if the chief has since written the right one for the same early day.
- A disabled manager's invitations still work until they're withdrawn.
- With thousands of charges of one kind, striking an entry takes seconds, and may be refused as too much work.

**After an upgrade**
- Correcting a request that an earlier release recorded can turn no charge into one.
- A request that an earlier release saved without a cutoff, which says how far the field book had got, is never warned of a replacement, and can be charged on stakes that were set after it was sent.

## Working on it
These two commands prove the claims and run all the tests, some of which need Chromium.

    stet prove --thorough
    stet test --thorough --scripts

The server is in src/, the page is in site/, and both use share/. Begin with src/sorting.stet, which decides each point's class. [AGENTS.md](AGENTS.md) says where the rest is.

`stet run --watch` rebuilds as you edit, and serves the page at http://127.0.0.1:8081. An invitation's link still says 8080, so change that to 8081 before you open it.

## The page's parts
It uses Stet's look, data tables, dialogs, toasts, tabs, menus, tooltips, range slider and icons, and the combobox's MultiSelect for a part's kinds. It leaves out extra/zoomable, since the road's map should stretch only lengthwise and keep its labels' size, and the combobox where just one kind or firm is chosen, since a job has few enough for a plain select. The revisions are a list and not a data table, since each is a few lines of words in a fixed order.

## Putting it online
Stet's pages are experimental, and `stet doc KNOWN.pages` lists their known bugs.

For a hosting service, run `stet release --verify --target x86_64-linux-gnu` and then `stet deploy docker`, which adds a Dockerfile and out/backup. Ship everything in out/, and give it these settings. `stet doc DEPLOY BACKUPS` has the rest.
- HOST=0.0.0.0 serves other machines, and PORT is 8080 by default. HOSTS lists the names that people call it by, separated by commas, such as notes.example.com or a router's nas.lan or nas.fritz.box. The server refuses any other, apart from an address or a local name such as localhost.
- STET_BEHIND_PROXY=https says that a proxy in front of it handles TLS. With no proxy, as on a local network, set it to `none`. Passwords and cookies then travel unencrypted.
- DATA is the folder that it saves in, which has to be on a disk that lasts. After the first start, set DATA_THERE=1, so that it won't start empty if that disk is missing. Back it up with `out/backup --from FOLDER --to NEW_FOLDER`, and never with cp.
- ADMIN_EMAIL and ADMIN_PASSWORD add a project manager. Use an address that's yours, since its mail can reset the password. Managers can demote or disable each other. If none can sign in, a new address adds another.
- SMTP is the mail relay's HOST:PORT, and SMTP_LOGIN is user:password@HOST if it needs a login. MAIL_FROM is the sender's address, and SITE_URL is where a mail's links lead.
