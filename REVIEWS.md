# Reviews

## 2027-01-09, after "Let a customer skip a try"
Five bugs, all on the staff's side. I found none in what may be published, in the cautions, or in how the help site keeps and lists a skip.

### What I tried
All of it was on the built server, with the page in Chromium.
- Customers: skips, double clicks, Back, odd addresses, going offline, and a new fault, a withdrawal or a killed server under an open guide.
- 2,000 random guides against a plain model of publishing, and 328 live steps, with and without skips, against one of the cautions. All agreed.
- Two writers or two engineers at once, with a form or the preview open, or a half-written fault left behind.
- A stranger, a demoted and a disabled engineer, an invited person who joins instead, and two admins who demote each other at once.
- 200 questions at full length in four-byte characters, and 511 faults. Each screen that I timed took under a second.

### Bugs, worst first
Each starts from a freshly loaded sample, signed in as the admin.

**1. A half-written fault is lost if a symptom that was chosen for it is deleted while its form is closed.**
- Input: add a symptom "Buzz". In "Record a fault", type a name, choose a remedy and tick "Dangerous". Choose "No heat: Always", "Flame icon: Sometimes" and "Buzz: Always". Go to Symptoms, delete "Buzz", and open "Record a fault" again.
- Right: the form has all but "Buzz". NOTES.md says that a half-written fault is kept until it's saved or canceled, or its engineer signs out.
- Seen: the form is empty, with "Dangerous" unticked. "These couldn't be put back" quotes the name, the remedy and the mark, but lists "Never", "Sometimes" and "Always" under each of the three symptoms. So what was chosen can't even be copied. An unsaved edit of "Failed relay" is lost in the same way when the symptom is deleted from another session.

**2. The Undo for a removed branch goes as soon as the writer makes another change.**
- Input: in "My heating won't come on", select "Does the screen say Off or Cool?", and choose "Remove", "Keep neither" and "Remove 3 questions". Straight away, press "End here", and then "Undo".
- Right: the removal can still be undone. NOTES.md says that its Undo is offered for ten seconds.
- Seen: that Undo only takes back the ending, and no other is offered. The three questions are beyond Undo after less than three seconds, and nothing else would bring back any that had never been published. It's the same if the second change is to another branch.

**3. The preview lists answers beside questions that they weren't given to.**
- Input: preview "My heating won't come on". Answer No to "Can you smell burning?" and Yes to "Is the screen blank?". In another session, select the first step, press "Ask another question first", choose the Wi-Fi symptom, and move the old question under No.
- Right: the ticket says that the preview shows what a customer would see. Once that draft is finished and published, a customer who gave those answers is told of the update, and is at the new first question.
- Seen: with no notice, the preview jumps to "Please contact support". It lists "Is the Wi-Fi icon crossed out? No", which was never asked, and "Can you smell burning? Yes", which was answered No.

**4. A writer is told that a saved change may not have been saved.**
- Input: in "My heating won't come on", select the last referral and press "Suggest the rest". Wait three seconds, and reload while "Undo" is showing.
- Right: no warning. The change was saved and drawn, and a reload after Undo has gone gives none.
- Seen: the browser asks before leaving. The page then says "Your last change may not have been saved before you left. Please check."

**5. Two remedies, or two faults, can have names that look exactly alike.**
- Input: add a remedy named `Reset the  boiler`, with two spaces, and different steps.
- Right: "That name is already in use", as when a name differs only by capitals or a space at its end. NOTES.md says that two remedies can't share a name, and writers choose them by name alone.
- Seen: it's saved, and the table shows "Reset the boiler" twice. A fault named "Flat batteries" with a zero-width space in it is saved too.

### For the owner to decide
These follow the rules as they're written, but each could hurt a customer.
- **Should a dangerous fault bring the stronger caution to an ending?** Record a dangerous fault with no remedy that always shows "Blank screen" and "Boiler has no power". "Reset the circuit breaker" then says only that it "may not be the right fix", and to contact support "if you're unsure, or they don't help". A try would say to contact support first, since the steps may not be safe. Skips now bring this to a guide that passes, when someone skips a dangerous fault's own remedy and goes on to another's ending.
- **Should staff be told of a caution that only follows a skip?** This is the open question in NOTES.md. In "My screen is blank", replace the question about the battery icon with a try of "Replace the batteries" and then the ending "Reseat the thermostat", and publish. Everyone who skips the try sees a caution, while the list of guides counts none.
- **Should every guide have to rule out the dangerous faults first?** The test only knows customers who have one fault and no other symptom. A guide whose only question is "Is the Wi-Fi icon crossed out?" is published. It gives "Reconnect to Wi-Fi", with no caution, to someone who also has a scorched terminal.

The owner has already accepted these, and they're still so.
- "Is Wi-Fi connected?" is published as the question for "Wi-Fi icon crossed out", though its Yes means the opposite.
- An edit to a live remedy brings no caution. It also changes "Your answers", which then says "Tried" beside the new name.
- An ending counts as tested if the only way to it is Yes and then No about one "sometimes" symptom.
