# Troubleshooting Guides Put to Test

A help guide builder for thermostats. Engineers keep a table of faults, each with its symptoms and its remedy. They mark which remedies are safe to try, and which faults are dangerous. Writers build guides from yes-or-no questions and *tries*, which offer a remedy and go on if it doesn't work. A chart walks every fault through the draft, and marks wrong or untested endings and tries, pointless questions and faults that can't be told apart. A guide goes live only once every fault safely reaches its own remedy or support, and each remedy that it offers cures a fault that gets there. Customers follow it one question at a time, with no account, and can skip a try that they can't do now. They see a caution on any ending or try that a later fault or mark makes wrong, or that's wrong for a fault whose remedy they skipped.

A remedy's steps wait until the server has said whether they need a caution, even after Back or Forward. But a step that's already showing when the connection goes stays as it is, so it doesn't get a new caution until the connection returns.

NOTES.md has the rules, and who may do what.

## Trying it
    ADMIN_EMAIL=you@example.com ADMIN_PASSWORD=a-long-password stet run --watch

That needs Node 22.15 or later. Open http://127.0.0.1:8081, sign in, and press **Load a sample thermostat**. Then mend the guide “The temperature looks wrong”, or record a fault whose only symptom is a blank screen and see the cautions appear. To see a try, select the last referral in “My heating won't come on”, and press **Suggest the rest**.

An admin invites writers and engineers at /people, or gives a role to someone who has joined. Admins can demote or disable each other. `stet run` prints the mail that it would send.

## What's proved
### What a guide does for a customer
This is for every guide, every table of faults and any marks (share/promises.stet). A *customer* here has just one recorded fault, sees no symptom beyond those recorded for it, and answers truthfully. Someone who has two faults, or one more symptom, can be given a wrong remedy with no caution.

A “sometimes” symptom may come or go between two questions. A try works exactly if it's the customer's own remedy, and it's *harmless* if it's marked as safe and their fault isn't dangerous.

These allow for customers who skip tries:
- A remedy that a customer gets to with no caution is their own, or else a harmless try.
- An ending or a try needs a caution exactly when it's wrong for some customer who could get there by the same answers and skips.
- A guide that passes has no unfinished branch. It takes a customer to their own remedy or to support, by only harmless tries, unless they skip their own remedy.
- A guide that still passes needs no caution, except after a skip of some recorded fault's remedy.
- Every try can be skipped, which leads to the step that follows it. A question can't be.

Whether a guide *passes*, here and below, goes by customers who skip nothing:
- A guide only fails if it has an unfinished branch, or an ending or a try that's untested, or is wrong for a customer who could get there.
- Each remedy in a guide that passes cures some customer who could get to it. At an ending, it cures every one who could.
- An ending is untested exactly when it offers a remedy and no customer could get there. A try is untested exactly when it would be harmless, and no cure, for all who could. Neither needs a caution. Marking and counting them for staff is only tested.

Also:
- If symptoms never come or go, the cautions are still exact wherever a customer can get to. But a path that asks about one symptom twice can then fail a guide, or count as tested, by a Yes and a No that nobody would give.
- Two faults count as look-alikes exactly when one customer's symptoms could fit both. Listing the pairs is only tested.

All of that takes a question's words and the marks on trust. Nothing can check that “Yes” really means the customer has the symptom, that a remedy's steps work or are safe, or that a try which fails leaves the symptoms as they were.

### What a customer is sent
These claims are on the queries themselves (src/help.stet, src/privacy.stet). The page is only tested: that each button sends its own answer, that the caution is drawn and what it says, that no steps are drawn before the server has answered, and the words “Tried” and “Skipped”. So is the preview.
- A step has the question, try or ending that the answers listed on it lead to in the live edition, or the thanks after a Yes to a try. Remedies' names and steps are as they're saved now. It has a caution exactly when that same step needs one, by the faults and marks as they're saved now.
- A customer keeps all their answers while their edition is live, each as it was given, so a skip never becomes a Yes or a No, nor either of those a skip. After a new one, they keep just those before the first question that has changed, or the first try that's no longer of the same remedy.
- Apart from that caution, nothing in a step, the list of guides, the support contact or a person's own name and role depends on a fault, either mark, a draft, a symptom or a remedy that no live guide uses. Past editions aren't counted as secret.
- Each of the workshop's nine queries refuses a customer, in the same words whatever is saved.

The last two cover the queries that src/privacy.stet lists. They don't cover one that's added later, a mutation's refusal, or timing, such as when an open page is told to refresh.

### What's saved
This is for every mutation, including any that's added later (src/rules.stet). Each is also checked on every change.
- A guide goes live only if it passes against all the faults and marks that are recorded at that moment, so with no wrong or untested ending or try. One that's live already may come to have some.
- An edition is only added as it goes live, is never rewritten, and is only deleted with its guide. What's live is the guide's newest edition.
- Editing a draft doesn't change what's live, and a live guide isn't deleted.
- A symptom or a remedy isn't deleted while a fault, a draft or a live guide uses it, even just in a try.
- Only engineers and admins change faults, symptoms, remedies and their marks, only writers and admins change guides, and only admins set the support contact.

### What each mutation does
These claims are on today's mutations, so a new one needs its own.
- Publishing succeeds exactly when a writer or an admin has seen the draft as it's saved, nobody has published or withdrawn the guide since, and it passes. That draft is then what's live. That the run-time checks below let it through is only tested.
- Nobody saves over a step, a question, a title, a fault, a symptom, a remedy or the support contact, or deletes one of those or a draft, unless it's as they saw it. The same goes for restoring over a draft, and for withdrawing an edition. For a form, the comparison itself is Stet's `Edit.over`.
- Adding, changing or deleting a fault, a symptom, a remedy or a draft touches no other, and nor does publishing or withdrawing a guide. That a new one's id is unused is left to Stet. Restoring an edition makes the draft a copy of it.
- Replacing or rewording a step leaves the guide's title and its other branches alone. A question is only reworded if the same symptoms, tries and answers still lead to it.
- A fault is saved with the symptoms, the remedy and the mark that were sent for it.

These begin with what the page sends. That it sends what the person really saw and chose, and how a form merges two people's changes, are only tested. So is that any of these but publishing ever succeeds.

### In single functions
- Each of the four permissions belongs to exactly the roles in NOTES.md's table, and whoever has just joined has none.
- The verdict that a writer is shown for a fault is a good one exactly when that fault passes.
- A suggested branch is finished, and passes for the faults that it was given. It can still need a caution after a skip. That it's given the faults that reach its step, cures them where it can, tries remedies in the right order, and keeps to its limits, is only tested.

Every proof is about calls that return, and not about one that panics. All take Stet's store at its word, and trust its sign-in to say who is calling. That only an admin can give someone a role is only tested.

## What's only checked or tested
Checked on every change, and not proved:
- A fault or a guide is saved only if its symptoms and remedies exist.
- A guide keeps to its size limits.
- Only an admin sets someone else's name.

Only tested:
- src/access.tests finds every route, and tries it as each role. That's all that covers the People screen's routes. It also plays scenes twice, with different faults, marks, notes, symptoms, unused remedies and drafts, and compares all that customers are sent.
- No guide stops an engineer from saving a fault or a mark. src/lifecycle.tests takes a guide through random edits, tries, skips, faults, marks, publications and restarts, beside a plain model.
- src/cautions.tests takes a customer through random moves, such as Back and Forward, on a lost or a slow connection, and looks for steps that lack their caution.
- src/undo.tests compares Undo with a plain model, through random changes and pauses, with a second writer. An Undo is saved as any change to a step is, so the proofs above cover it once it's sent. src/leaving.tests checks who is warned that a change may not have been saved.
- The faults that the chart lists at each step, their verdicts, the untested endings and tries, whether a fault is ever cured, and the look-alike pairs are compared with plain models.
- Pointless questions, the advice on look-alikes, unique names, lost replies, the words of a refusal, and everything that the page shows. That includes asking before a branch is removed, and the notices about the support contact.
- test/largest.py runs a guide of 200 questions against over 500 faults on the built server, with several edits at once, and then one with 185 tries, skipping up to 16 in a row.
- test/old_data.py opens data that was saved before there were tries or marks.

## The code
    stet test           # checks the code and runs its tests; --scripts also tries the built server
    stet prove          # proves the claims
    stet accept         # records the stored types, after they change
    stet release        # writes a release of the server, with the page in it, to out/

- share/ is the logic that both sides use. Start at tree.stet and walk.stet.
- src/ is the server. state.stet has the data, rules.stet its rules, access.stet who may do what, and privacy.stet the proofs of what customers can't learn.
- site/src/ is the page, which starts in app.stet.

The page uses Stet's look, data_table, diff_view, drafts, icons, dialog, toasts, tabs, menus and relative_time. It leaves out these parts:
- tree_view draws an outline, where the chart has to show both answers to a question and a fault's way through them.
- zoomable begins by shrinking the chart until it all fits, and panes can't stack on a phone. The chart scrolls at full size.
- undo keeps one person's history, and a draft is shared. Undo here is a change that the server checks like any other.
- combobox suits lists that are too long to scroll. Symptoms and remedies are few, and a plain select shows how each would split or cure the faults.
- data_table isn't used for People, which is still the starter's short list.

## Putting it online
Stet's pages are experimental, and `stet doc KNOWN.pages` lists their known bugs.

For a hosting service, run `stet release --verify --target x86_64-linux-gnu` and then `stet deploy docker`, which adds a Dockerfile and out/backup. Ship everything in out/, and give it these settings. `stet doc DEPLOY BACKUPS` has the rest.
- HOST=0.0.0.0 serves other machines, and PORT is 8080 by default. HOSTS lists the names that people call it by, separated by commas, such as notes.example.com or a router's nas.lan or nas.fritz.box. The server refuses any other, apart from an address or a local name such as localhost.
- STET_BEHIND_PROXY=https says that a proxy in front of it handles TLS. With no proxy, as on a local network, set it to `none`. Passwords and cookies then travel unencrypted.
- DATA is the folder that it saves in, which has to be on a disk that lasts. After the first start, set DATA_THERE=1, so that it won't start empty if that disk is missing. Back it up with `out/backup --from FOLDER --to NEW_FOLDER`, and never with cp.
- ADMIN_EMAIL and ADMIN_PASSWORD add an admin. Use an address that's yours, since its mail can reset the password. If no admin can sign in, a new address adds another.
- SMTP is the mail relay's HOST:PORT, and SMTP_LOGIN is user:password@HOST if it needs a login. MAIL_FROM is the sender's address, and SITE_URL is where a mail's links lead.
