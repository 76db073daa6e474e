# Troubleshooting Guides Put to Test

A help guide builder for thermostats. Engineers keep a table of faults, each with its symptoms and its remedy. Writers build guides of yes-or-no questions on a chart, which walks every fault through the draft and marks wrong endings, pointless questions and faults that can't be told apart. A guide goes live only once every fault reaches its own remedy or support. Customers follow it one question at a time, with no account, and see a caution on any ending that a later fault would wrongly reach.

NOTES.md has the rules, and who may do what.

## Trying it
    ADMIN_EMAIL=you@example.com ADMIN_PASSWORD=a-long-password stet run --watch

That needs Node 22.15 or later. Open http://127.0.0.1:8081, sign in, and press **Load a sample thermostat**. Then mend the guide “The temperature looks wrong”, or record a fault whose only symptom is a blank screen and see the cautions appear.

An admin invites writers and engineers at /people, or gives a role to someone who has joined. Admins can demote or disable each other. `stet run` prints the mail that it would send.

## What's proved
For every guide, every table of faults and every customer who answers truthfully (share/promises.stet):
- A guide that passes takes anyone who has a recorded fault to that fault's remedy or to support, and has no unfinished branch.
- Whatever the faults become, an ending that's wrong for such a customer's fault needs a caution. A guide that still passes needs none.
- Two faults count as look-alikes exactly when one customer's symptoms could fit both. Listing the pairs is only tested.

For every mutation, including any that's added later (src/rules.stet):
- A guide goes live only if it passes against all the faults that are recorded at that moment. That one which passes is accepted is only tested.
- Only engineers and admins change faults, symptoms and remedies, and only writers and admins change guides.

And in three functions:
- A customer's page is flagged for a caution exactly when its ending needs one, by the faults as they're saved now. Choosing that page, and drawing the caution, are only tested.
- The verdict that a writer is shown for a fault is a good one exactly when that fault passes.
- A suggested branch is finished, and passes for the faults that it was given.

All of that takes a question's words on trust. Nothing can check that “Yes” really means the customer has the symptom, or that a remedy's steps work.

## What's only tested
- These are also checked on every change: nothing refers to a deleted symptom or remedy, a live guide isn't deleted, a guide keeps to its size limits, and only an admin sets the support contact.
- Customers can't read faults or drafts. Those tables are private to one module, and src/access.tests tries each route as each role.
- Pointless questions, out-of-date screens, lost replies, restarts, and everything that the page shows.
- test/largest.py runs a guide of 200 questions against 500 faults on the built server, with several edits at once.

## The code
    stet test           # checks the code and runs its tests; --scripts also tries the built server
    stet prove          # proves the claims
    stet accept         # records the stored types, after they change
    stet release        # writes a release of the server, with the page in it, to out/

- share/ is the logic that both sides use. Start at tree.stet and walk.stet.
- src/ is the server. state.stet has the data, rules.stet its rules, and access.stet who may do what.
- site/src/ is the page, which starts in app.stet.

The page uses Stet's look, data_table, diff_view, icons, dialog, toasts, tabs, menus and relative_time. It leaves out these parts:
- tree_view draws an outline, where the chart has to show both answers to a question and a fault's way through them.
- zoomable begins by shrinking the chart until it all fits, and panes can't stack on a phone. The chart scrolls at full size.
- undo keeps one person's history, and a draft is shared. Undo here is a change that the server checks like any other.
- combobox suits lists that are too long to scroll. Symptoms and remedies are few, and a plain select shows how each would split the faults.
- data_table isn't used for People, which is still the starter's short list.

## Putting it online
Stet's pages are experimental, and `stet doc KNOWN.pages` lists their known bugs.

For a hosting service, run `stet release --verify --target x86_64-linux-gnu` and then `stet deploy docker`, which adds a Dockerfile and out/backup. Ship everything in out/, and give it these settings. `stet doc DEPLOY BACKUPS` has the rest.
- HOST=0.0.0.0 serves other machines, and PORT is 8080 by default. HOSTS lists the names that people call it by, separated by commas, such as notes.example.com or a router's nas.lan or nas.fritz.box. The server refuses any other, apart from an address or a local name such as localhost.
- STET_BEHIND_PROXY=https says that a proxy in front of it handles TLS. With no proxy, as on a local network, set it to `none`. Passwords and cookies then travel unencrypted.
- DATA is the folder that it saves in, which has to be on a disk that lasts. After the first start, set DATA_THERE=1, so that it won't start empty if that disk is missing. Back it up with `out/backup --from FOLDER --to NEW_FOLDER`, and never with cp.
- ADMIN_EMAIL and ADMIN_PASSWORD add an admin. Use an address that's yours, since its mail can reset the password. If no admin can sign in, a new address adds another.
- SMTP is the mail relay's HOST:PORT, and SMTP_LOGIN is user:password@HOST if it needs a login. MAIL_FROM is the sender's address, and SITE_URL is where a mail's links lead.
