# Reviews

## 2027-01-09, after "Let a customer skip a try"
Five bugs, all on the staff's side. I found none in what may be published, in the cautions, or in how the help site keeps and lists a skip.

### What I tried
All of it was on the built server, with the page in Chromium.
- Customers: skips, double clicks, Back, odd addresses, going offline, and a new fault, a withdrawal or a killed server under an open guide.
- 2,000 random guides against a plain model of publishing, and 328 live steps, with and without skips, against one of the cautions. All agreed.
- Two writers or two engineers at once, with a form or the preview open, or a half-written fault left behind.
- A stranger, a demoted and a disabled engineer, an invited person who joins instead, and two admins who demote each other at once.
- 200 questions at full length in four-byte characters, and 511 faults. Each screen that I timed took under a second.

### Bugs, worst first
Each starts from a freshly loaded sample, signed in as the admin.

**1. A half-written fault is lost if a symptom that was chosen for it is deleted while its form is closed.**
- Input: add a symptom "Buzz". In "Record a fault", type a name, choose a remedy and tick "Dangerous". Choose "No heat: Always", "Flame icon: Sometimes" and "Buzz: Always". Go to Symptoms, delete "Buzz", and open "Record a fault" again.
- Right: the form has all but "Buzz". NOTES.md says that a half-written fault is kept until it's saved or canceled, or its engineer signs out.
- Seen: the form is empty, with "Dangerous" unticked. "These couldn't be put back" quotes the name, the remedy and the mark, but lists "Never", "Sometimes" and "Always" under each of the three symptoms. So what was chosen can't even be copied. An unsaved edit of "Failed relay" is lost in the same way when the symptom is deleted from another session.

**2. The Undo for a removed branch goes as soon as the writer makes another change.**
- Input: in "My heating won't come on", select "Does the screen say Off or Cool?", and choose "Remove", "Keep neither" and "Remove 3 questions". Straight away, press "End here", and then "Undo".
- Right: the removal can still be undone. NOTES.md says that its Undo is offered for ten seconds.
- Seen: that Undo only takes back the ending, and no other is offered. The three questions are beyond Undo after less than three seconds, and nothing else would bring back any that had never been published. It's the same if the second change is to another branch.

**3. The preview lists answers beside questions that they weren't given to.**
- Input: preview "My heating won't come on". Answer No to "Can you smell burning?" and Yes to "Is the screen blank?". In another session, select the first step, press "Ask another question first", choose the Wi-Fi symptom, and move the old question under No.
- Right: the ticket says that the preview shows what a customer would see. Once that draft is finished and published, a customer who gave those answers is told of the update, and is at the new first question.
- Seen: with no notice, the preview jumps to "Please contact support". It lists "Is the Wi-Fi icon crossed out? No", which was never asked, and "Can you smell burning? Yes", which was answered No.

**4. A writer is told that a saved change may not have been saved.**
- Input: in "My heating won't come on", select the last referral and press "Suggest the rest". Wait three seconds, and reload while "Undo" is showing.
- Right: no warning. The change was saved and drawn, and a reload after Undo has gone gives none.
- Seen: the browser asks before leaving. The page then says "Your last change may not have been saved before you left. Please check."

**5. Two remedies, or two faults, can have names that look exactly alike.**
- Input: add a remedy named `Reset the  boiler`, with two spaces, and different steps.
- Right: "That name is already in use", as when a name differs only by capitals or a space at its end. NOTES.md says that two remedies can't share a name, and writers choose them by name alone.
- Seen: it's saved, and the table shows "Reset the boiler" twice. A fault named "Flat batteries" with a zero-width space in it is saved too.

### For the owner to decide
These follow the rules as they're written, but each could hurt a customer.
- **Should a dangerous fault bring the stronger caution to an ending?** Record a dangerous fault with no remedy that always shows "Blank screen" and "Boiler has no power". "Reset the circuit breaker" then says only that it "may not be the right fix", and to contact support "if you're unsure, or they don't help". A try would say to contact support first, since the steps may not be safe. Skips now bring this to a guide that passes, when someone skips a dangerous fault's own remedy and goes on to another's ending.
- **Should staff be told of a caution that only follows a skip?** This is the open question in NOTES.md. In "My screen is blank", replace the question about the battery icon with a try of "Replace the batteries" and then the ending "Reseat the thermostat", and publish. Everyone who skips the try sees a caution, while the list of guides counts none.
- **Should every guide have to rule out the dangerous faults first?** The test only knows customers who have one fault and no other symptom. A guide whose only question is "Is the Wi-Fi icon crossed out?" is published. It gives "Reconnect to Wi-Fi", with no caution, to someone who also has a scorched terminal.

The owner has already accepted these, and they're still so.
- "Is Wi-Fi connected?" is published as the question for "Wi-Fi icon crossed out", though its Yes means the opposite.
- An edit to a live remedy brings no caution. It also changes "Your answers", which then says "Tried" beside the new name.
- An ending counts as tested if the only way to it is Yes and then No about one "sometimes" symptom.

## 2027-01-09, a second look at the same code
Three more bugs. One hides a caution from a customer, though only in a narrow case, and two lose what staff have typed. The code hasn't changed, so I didn't try the five above again.

### What I tried
All of it was on the built server, with the page in Chromium.
- Customers: Back, Forward and "Change" after a new fault or mark, on a slow or a lost connection. Also a frozen tab, a guide that's withdrawn and published again, the search, and markup in a title or a question.
- Forms: the keyboard alone, a phone, two tabs, a table with several pages, and a colleague who changes, renames or deletes what a form uses.
- Accounts: inviting twice, old links, a changed password, a session that ends over a half-written fault, and ADMIN_EMAIL at a restart.
- Data: killing the server under eight callers and repeating their calls, which lost and doubled nothing. Each saved file was also cut short, altered or removed. A journal that's cut short loses its end, and the log says so. I couldn't try out/backup, which this copy of Stet doesn't write.
- Sizes: 20 questions in a row, 300 editions of 200 questions, and suggestions for 11 to 511 faults, which could all be published.
- Many look-alikes are slow, since every pair is drawn. With 511 faults that share a few symptoms, there were 48,029 pairs. A guide took 9 seconds to open, and 2 to select a step. With 111 faults it opened in under half a second.

### Bugs, worst first
Each starts from a freshly loaded sample, with staff signed in as the admin.

**1. Back shows a try without the caution that it has gained since the customer left it.**
- Input: in "My heating won't come on", put a try of "Reset the boiler" before the referral after five Nos, and publish. A customer answers No five times, and skips the try. Mark "Failed relay" as dangerous. Five seconds later the customer loses their connection, and presses the browser's Back to do the try after all.
- Right: the try has its caution, or isn't shown until the server has answered, as when they get back to it by "Change" and No. NOTES.md says that a customer sees a caution on a live try exactly while it's wrong for some recorded fault.
- Seen: the try appears at once, with its steps and no caution. It was still so a minute later, and the caution only came once they were online again. The only sign is "This page couldn't be brought up to date", after two seconds. On a slow connection there's no sign, and the caution is missing until the reply comes. Forward to an ending does the same. It didn't happen when Back was pressed nearly seven minutes after the skip.

**2. A writer's own question and hint are wiped if they then choose its symptom by the keyboard.**
- Input: in "My heating won't come on", select the last referral, and press "Ask a question here". Type a question and how to check it. Then move to "Symptom", and type `bu` for "Burning smell".
- Right: both are kept, as when that symptom is chosen in one go. They weren't written for any other symptom, and src/drafts.tests has "a question that's typed before its symptom is chosen is kept".
- Seen: they become "Can you smell burning?" and its usual hint, with no notice. Ctrl+Z doesn't bring the question back. Pressing the down arrow twice replaces it too.

**3. The form for a remedy or a symptom closes in mid-edit when a colleague adds an unrelated one.**
- Input: add 16 remedies, "Extra 0" to "Extra 15", so that "Switch to Heat mode" is the last of the 25 on the first page. Edit it, rewrite its steps, and tick "Safe to try". In another session, add a remedy "Bleed the radiators".
- Right: the form stays open and can be saved. Nobody has touched that remedy, and an engineer's work shouldn't depend on which page its row is on.
- Seen: the form vanishes. A notice quotes the steps, so they can be copied by hand, but the tick is lost. The remedy is now on page 2, where its form opens with the old steps. With 25 symptoms, editing "Wrong reading" ends in the same way.

### For the owner to decide
- **Should a question that only helps those who skip be called pointless?** This adds to the open question in NOTES.md. In "My screen is blank", put a try of "Replace the batteries" before the question about the battery icon. Someone who skips the try and then answers Yes would end at their own remedy, but publishing refuses that ending as untested. With a referral there it passes, and the question is called pointless. Yet that question is all that keeps someone who skips with flat batteries from "Reseat the thermostat".
- **Should disabling an admin end the invitations that they sent?** An admin invites a new address as an admin, and is then disabled. The link still works, and whoever has it signs in as an admin. People lists the invitation, but not who sent it.
