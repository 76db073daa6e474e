# Troubleshooting Guides Put to Test

This is a web app for the people who support a thermostat. They use it to write help guides, which take a customer through yes-or-no questions to a remedy. Before a guide goes live, the app tests it against every fault that the engineers know of, so that it doesn't send someone to the wrong remedy.

Three kinds of people use it:
- **Engineers** record the faults. Each has its symptoms, and usually a remedy.
- **Writers** build guides on a chart, which shows where each fault would end up. They publish a guide once it passes.
- **Customers** follow a live guide one question at a time, and need no account.

The app and these pages use a few words in a special way:
- An *ending* is where a branch of a guide stops, with a remedy or a referral to support. It's *wrong* if a fault that needs something else gets to its remedy.
- A *try* offers a remedy on the way, and goes on if that doesn't work. A customer can *skip* a try that they can't do now.
- Engineers have two *marks*, which say that a remedy is safe to try, or that a fault is dangerous. A try is wrong for a fault that needs something else, unless its remedy is safe and the fault isn't dangerous.
- A remedy is *untested* at a step if it isn't wrong there, but cures no recorded fault that gets there. It's only a guess.
- A guide *passes* if every branch is finished, and no ending or try is wrong or untested.
- A *caution* tells a customer to contact support before they follow a remedy's steps. It appears when a later fault or mark, or the customer's own skip, makes a step of a live guide wrong.

NOTES.md has the exact rules, and who may do what.

## Mending and publishing a guide
You need Stet, and Node 22.15 or later. Start the app from this folder:

    ADMIN_EMAIL=you@example.com ADMIN_PASSWORD=a-long-password stet run --watch

1. Open http://127.0.0.1:8081, press **Staff sign-in**, and sign in with that address and password. You're an admin, who can do both a writer's work and an engineer's.
2. On **Guides**, press **Load a sample thermostat**, and open “The temperature looks wrong”. It can't be published yet. It has a wrong ending, an untested ending and an unfinished branch.
3. On the chart, select “Is the Wi-Fi icon crossed out?”, which tells none of its faults apart. Press **Edit question**, choose the symptom “Sun or heat on it”, and press **Save**.
4. Select the ending “Reconnect to Wi-Fi”, choose “Shade the thermostat” in its place, and press **End here**.
5. Select “Unfinished”, leave “Refer to support” chosen, and press **End here**. Now 3 faults get the right remedy, and the other 8 are sent to support.
6. Press **Publish**, and then **Publish now**.
7. Go to **Help site**, which is what customers see, and open “The temperature looks wrong”. Answer **Yes** twice, and you're given the steps of “Shade the thermostat”.

To see a caution, keep that page open. In another tab, go to **Faults**, press **Record a fault**, and name it “Cracked sensor”. Choose **Always** for both “Wrong reading” and “Sun or heat on it”, and press **Save fault**. Shading wouldn't cure that fault, so a caution appears above the customer's steps.

To bring in colleagues, an admin invites them at /people, or gives a role to someone who has joined. Admins can demote or disable each other. `stet run` prints the mail that it would send.

## What's proved, in short
Stet's prover has checked these for every guide and every table of faults:
- A guide goes live only if it passes. A guide that passes takes a customer to their own remedy or to support, unless they skip that remedy.
- However the faults change later, the server sends a caution with a step exactly when that step is wrong for someone who could have given the same answers.
- Apart from those cautions, the guides and lists that a customer can ask for tell nothing of the faults, the marks or the drafts.
- Only engineers and admins change the faults, and only writers and admins change the guides.
- The server refuses an edit to a fault or a draft if what it would replace isn't as the page says that it was seen.

The proofs are about a customer who has just one recorded fault, and answers truthfully. They take a question's words and the marks on trust, and a query or a mutation that's added later may need claims of its own.

All that the page shows and sends is only tested, including that it draws a caution. So are Undo, the preview, the chart's advice and the People screen. [The proofs in full](#the-proofs-in-full) gives each proof's limits, and the list of tests follows that.

## Putting it online
The app is one program, which serves the page and keeps its data in a folder. Run one copy of it. Stet's support for web pages is still experimental.

1. Run `stet release --target x86_64-linux-gnu`, or leave out `--target` if the server is the same kind of machine as yours. That proves, tests and builds the app.
2. Copy the whole folder out/ to the server, since out/main needs the files beside it.
3. Put a proxy in front of it that handles TLS, and have that pass on the Host header and add X-Forwarded-For.
4. Start it with settings like these, under something that restarts it if it stops:

        HOSTS=help.example.com STET_BEHIND_PROXY=https DATA=/srv/guides/data \
        ADMIN_EMAIL=you@example.com ADMIN_PASSWORD=a-long-password \
        SMTP=mail.example.com:587 MAIL_FROM=help@example.com SITE_URL=https://help.example.com \
        out/main

5. Check that /healthz answers, sign in, and set the support contact at /contact. From then on, start it with DATA_THERE=1 as well.

| Setting | What it does |
|-|-|
| HOST, PORT | It listens on 127.0.0.1:8080 unless these say otherwise. Set HOST=0.0.0.0 to serve other machines, as on a hosting service. |
| HOSTS | This lists the names that people call it by, separated by commas, even a router's nas.lan. It refuses any other, apart from an address or a local name such as localhost. |
| STET_BEHIND_PROXY | `https` says that a proxy handles TLS. With no proxy, as on a local network, set it to `none`. Passwords and cookies then travel unencrypted. |
| DATA | This is the folder that it saves in, which has to be on a disk that lasts. |
| DATA_THERE | If this is 1, it won't start empty when that disk is missing. |
| ADMIN_EMAIL, ADMIN_PASSWORD | These add an admin. Use an address that's yours, since its mail can reset the password. If no admin can sign in, a new address adds another. |
| SMTP, SMTP_LOGIN | SMTP is the mail relay's HOST:PORT. If that needs a login, SMTP_LOGIN is user:password@HOST. Without mail, nobody can join, be invited or reset a password. |
| MAIL_FROM, SITE_URL | These are the sender's address, and where a mail's links lead. |

To back it up, stop the server with SIGTERM, wait for it to exit, copy the whole DATA folder, and start it again. Never copy the folder while the server is running. Keep the copy private, and on another machine. To restore it, start the server with DATA set to a copy of that backup, which brings back the passwords, roles and sessions of that time too.

The server's log suggests `stet deploy backup`, whose tool copies the data without a stop. That and the rest of `stet deploy` need tools that this copy of Stet leaves out.

## Known limits
- A half-written fault is lost if a symptom that was chosen for it is deleted while its form is closed.
- The preview can list answers beside other questions if another writer puts a question above them.
- Names that differ only by inner white space or an invisible character count as different.
- A remedy's or a symptom's form closes if a colleague's new row pushes its row to another page.
- A guide is slow to open when there are tens of thousands of look-alike pairs, which are faults that no symptom tells apart.
- “Edit question” has no Undo, and rewording a question gets an Undo under it refused.
- A step that's already showing gets no new caution while the connection is lost.

## The code
    stet test           # checks the code and runs its tests; --scripts also tries the built server
    stet prove          # proves the claims
    stet accept         # records the stored types, after they change

- share/ is the logic that both sides use. Start at tree.stet and walk.stet.
- src/ is the server. state.stet has the data, rules.stet its rules, access.stet who may do what, and privacy.stet the proofs of what customers can't learn.
- site/src/ is the page, which starts in app.stet.

AGENTS.md says where the tests are, and what to watch for when you change the code.

The page uses Stet's look, data_table, diff_view, drafts, icons, dialog, toasts, tabs, menus and relative_time. It leaves out these parts:
- tree_view draws an outline, where the chart has to show both answers to a question and a fault's way through them.
- zoomable begins by shrinking the chart until it all fits, and panes can't stack on a phone. The chart scrolls at full size.
- undo keeps one person's history, and a draft is shared. Undo here is a change that the server checks like any other.
- combobox suits lists that are too long to scroll. Symptoms and remedies are few, and a plain select shows how each would split or cure the faults.
- data_table isn't used for People, which is still the starter's short list.

## The proofs in full
### What a guide does for a customer
This is for every guide, every table of faults and any marks (share/promises.stet). A *customer* here has just one recorded fault, sees no symptom beyond those recorded for it, and answers truthfully. Someone who has two faults, or one more symptom, can be given a wrong remedy with no caution.

A “sometimes” symptom may come or go between two questions. A try works exactly if it's the customer's own remedy, and it's *harmless* if it's marked as safe and their fault isn't dangerous.

These allow for customers who skip tries:
- A remedy that a customer gets to with no caution is their own, or else a harmless try.
- An ending or a try needs a caution exactly when it's wrong for some customer who could get there by the same answers and skips.
- A guide that passes has no unfinished branch. It takes a customer to their own remedy or to support, by only harmless tries, unless they skip their own remedy.
- A guide that still passes needs no caution, except after a skip of some recorded fault's remedy.
- Every try can be skipped, which leads to the step that follows it. A question can't be.

Whether a guide *passes*, here and below, goes by customers who skip nothing:
- A guide only fails if it has an unfinished branch, or an ending or a try that's untested, or is wrong for a customer who could get there.
- Each remedy in a guide that passes cures some customer who could get to it. At an ending, it cures every one who could.
- An ending is untested exactly when it offers a remedy and no customer could get there. A try is untested exactly when it would be harmless, and no cure, for all who could. Neither needs a caution. Marking and counting them for staff is only tested.

Two more claims are about symptoms:
- If symptoms never come or go, the cautions are still exact wherever a customer can get to. But a path that asks about one symptom twice can then fail a guide, or count as tested, by a Yes and a No that nobody would give.
- Two faults count as look-alikes exactly when one customer's symptoms could fit both. Listing the pairs is only tested.

All of that takes a question's words and the marks on trust. Nothing can check that “Yes” really means the customer has the symptom, that a remedy's steps work or are safe, or that a try which fails leaves the symptoms as they were.

### What a customer is sent
These claims are on the queries themselves (src/help.stet, src/privacy.stet). The page is only tested: that each button sends its own answer, that the caution is drawn and what it says, that no steps are drawn before the server has answered, and the words “Tried” and “Skipped”. So is the preview.
- A step has the question, try or ending that the answers listed on it lead to in the live edition, or the thanks after a Yes to a try. Remedies' names and steps are as they're saved now. It has a caution exactly when that same step needs one, by the faults and marks as they're saved now.
- A customer keeps all their answers while their edition is live, each as it was given, so a skip never becomes a Yes or a No, nor either of those a skip. After a new one, they keep just those before the first question that has changed, or the first try that's no longer of the same remedy.
- Apart from that caution, nothing in a step, the list of guides, the support contact or a person's own name and role depends on a fault, either mark, a draft, a symptom or a remedy that no live guide uses. Past editions aren't counted as secret.
- Each of the workshop's nine queries refuses a customer, in the same words whatever is saved.

The last two cover the queries that src/privacy.stet lists. They don't cover one that's added later, a mutation's refusal, or timing, such as when an open page is told to refresh.

### What's saved
This is for every mutation, including any that's added later (src/rules.stet). Each is also checked on every change.
- A guide goes live only if it passes against all the faults and marks that are recorded at that moment, so with no wrong or untested ending or try. One that's live already may come to have some.
- An edition is only added as it goes live, is never rewritten, and is only deleted with its guide. What's live is the guide's newest edition.
- Editing a draft doesn't change what's live, and a live guide isn't deleted.
- A symptom or a remedy isn't deleted while a fault, a draft or a live guide uses it, even just in a try.
- Only engineers and admins change faults, symptoms, remedies and their marks, only writers and admins change guides, and only admins set the support contact.

### What each mutation does
These claims are on today's mutations, so a new one needs its own.
- Publishing succeeds exactly when a writer or an admin has seen the draft as it's saved, nobody has published or withdrawn the guide since, and it passes. That draft is then what's live. That the run-time checks below let it through is only tested.
- Nobody saves over a step, a question, a title, a fault, a symptom, a remedy or the support contact, or deletes one of those or a draft, unless it's as they saw it. The same goes for restoring over a draft, and for withdrawing an edition. For a form, the comparison itself is Stet's `Edit.over`.
- Adding, changing or deleting a fault, a symptom, a remedy or a draft touches no other, and nor does publishing or withdrawing a guide. That a new one's id is unused is left to Stet. Restoring an edition makes the draft a copy of it.
- Replacing or rewording a step leaves the guide's title and its other branches alone. A question is only reworded if the same symptoms, tries and answers still lead to it.
- A fault is saved with the symptoms, the remedy and the mark that were sent for it.

These begin with what the page sends. That it sends what the person really saw and chose, and how a form merges two people's changes, are only tested. So is that any of these but publishing ever succeeds.

### In single functions
- Each of the four permissions belongs to exactly the roles in NOTES.md's table, and whoever has just joined has none.
- The verdict that a writer is shown for a fault is a good one exactly when that fault passes.
- What staff are told a try does to a fault, which is to cure it, let it go on or be wrong for it, agrees with the walk that decides whether a guide passes. Showing that, and counting a try's cures, are only tested.
- A suggested branch is finished, and has no wrong or untested ending or try for the faults that it was given. It can still need a caution after a skip. That it's given the faults that reach its step, cures them where it can, tries remedies in the right order, and keeps to its limits, is only tested.

Every proof is about calls that return, and not about one that panics. All take Stet's store at its word, and trust its sign-in to say who is calling. That only an admin can give someone a role is only tested.

## What's only checked or tested
These are checked on every change, and aren't proved:
- A fault or a guide is saved only if its symptoms and remedies exist.
- A guide keeps to its size limits.
- Only an admin sets someone else's name.

These are only tested:
- src/access.tests finds every route, and tries it as each role. That's all that covers the People screen's routes. It also plays scenes twice, with different faults, marks, notes, symptoms, unused remedies and drafts, and compares all that customers are sent.
- No guide stops an engineer from saving a fault or a mark. src/lifecycle.tests takes a guide through random edits, tries, skips, faults, marks, publications and restarts, beside a plain model.
- src/cautions_after_back.tests takes a customer through random moves, such as Back and Forward, on a lost or a slow connection, and looks for steps that lack their caution.
- src/undo.tests compares Undo with a plain model, through random changes and pauses, with a second writer. An Undo is saved as any change to a step is, so the proofs above cover it once it's sent. src/leaving.tests checks who is warned that a change may not have been saved.
- The faults that the chart lists at each step, their verdicts, the untested endings and tries, whether a fault is ever cured, and the look-alike pairs are compared with plain models.
- Other tests cover pointless questions, the advice on look-alikes, unique names, lost replies, the words of a refusal, and what the page shows. That includes asking before a branch is removed, and the notices about the support contact.
- src/samples.tests follows this page's example.
- test/largest.py runs a guide of 200 questions against over 500 faults on the built server, with several edits at once, and then one with 185 tries, skipping up to 16 in a row.
- test/old_data.py opens data that was saved before there were tries or marks.
