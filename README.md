# Who Pays for Restaking

A survey crew's request desk for a highway job. It sorts every stake that's asked for into first-time work, a design change, or a replacement that a subcontractor pays for.

- **Foremen** ask for a kind of stake along a run of points. As they type, they see a strip of new, redesigned and repeated points, with the reason for each and the cost. They can dispute a charge.
- **The crew chief** accepts a request, which locks it, and then records the points that were really set and the revision that was used. A wrong entry in the field book is struck out, and never erased.
- **The project manager** sets up the job, issues revisions, and sees the repeats totaled by subcontractor, for a month or the whole job. They uphold or waive charges, and can download them.

[NOTES.md](NOTES.md) has the rules and the open questions.

## Starting it
It's written in Stet, and needs Node 22.15 or later to develop.

    ADMIN_EMAIL=you@example.com ADMIN_PASSWORD=a-long-password stet run --watch

Open http://127.0.0.1:8081 and sign in with those, as the project manager. Under Job, enter the road, a revision, the kinds of stake and the subcontractors. Then invite a crew chief and the foremen. `stet run` prints the mail that has each invitation's link. With no settings the server starts too, but has no accounts.

    stet prove --thorough
    stet test --thorough --scripts

To read the code, begin with src/sorting.stet, which decides each point's class. src/rules.stet has the rules that every change has to pass, and src/access.stet says who may see what. The page is in site/, and share/ is used by both.

## What's proved and what's tested
These are proved, taking Stet's store and libraries on trust:
- When a request is sent or changed, each of its points gets exactly one class. It's a repeat just when the field book has the same kind set there under the current revision, and new just when it has never been set there.
- A point that wasn't a repeat then doesn't become one when the request is sorted again.
- No mutation lets a foreman change an accepted request, or another firm's. None lets anyone alter an accepted request's order or price, delete a request, or give it to another firm.
- No mutation charges a firm for a point unless it asked for it, the crew recorded it as set, and it was a repeat at that time. None charges for more repeats than the request's quote had, or at another price, or later changes a charge's points or price.
- Only its own firm disputes a charge, only a manager decides on one or sets up the job, and only a crew chief writes in the field book. Revisions never change, and an entry can only be struck out.
- The one function through which a query can read a saved request or charge gives a foreman only their own firm's.

That an entry isn't struck out while a charge rests on it is checked on every change, and not proved.

These are only tested:
- That the current revision is the one that was issued last.
- That a request is refused if its quote is more than the foreman was shown, or if it overlaps another of their firm's.
- That valid calls succeed, that every repeat that's due is charged, and the amounts and totals. Generated jobs are compared with a plain model.
- That no reply gives away another firm's charge indirectly.
- All that the page shows, and what happens with stale screens, races, lost replies, crashes and restarts.

## The page's parts
It uses Stet's look, data tables, dialogs, toasts, tabs, menus, tooltips, range slider and icons. It leaves out extra/zoomable, since the road's map should stretch only lengthwise and keep its labels' size, and the combobox, since a job has few enough kinds and firms for a plain select.

## Putting it online
Stet's pages are experimental, and `stet doc KNOWN.pages` lists their known bugs.

For a hosting service, run `stet release --verify --target x86_64-linux-gnu` and then `stet deploy docker`, which adds a Dockerfile and out/backup. Ship everything in out/, and give it these settings. `stet doc DEPLOY BACKUPS` has the rest.
- HOST=0.0.0.0 serves other machines, and PORT is 8080 by default. HOSTS lists the names that people call it by, separated by commas, such as notes.example.com or a router's nas.lan or nas.fritz.box. The server refuses any other, apart from an address or a local name such as localhost.
- STET_BEHIND_PROXY=https says that a proxy in front of it handles TLS. With no proxy, as on a local network, set it to `none`. Passwords and cookies then travel unencrypted.
- DATA is the folder that it saves in, which has to be on a disk that lasts. After the first start, set DATA_THERE=1, so that it won't start empty if that disk is missing. Back it up with `out/backup --from FOLDER --to NEW_FOLDER`, and never with cp.
- ADMIN_EMAIL and ADMIN_PASSWORD add a project manager. Use an address that's yours, since its mail can reset the password. Managers can demote or disable each other. If none can sign in, a new address adds another.
- SMTP is the mail relay's HOST:PORT, and SMTP_LOGIN is user:password@HOST if it needs a login. MAIL_FROM is the sender's address, and SITE_URL is where a mail's links lead.
