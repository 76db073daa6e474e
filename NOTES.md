# Notes

## Open questions
None.

## Rules that always hold
### Who may see and do what
| | Follow live guides | See drafts and faults | Write, publish and withdraw guides | Keep faults, symptoms and remedies, and their marks | Give roles, set the support contact |
|-|-|-|-|-|-|
| A customer, signed in or not | yes | | | | |
| A writer | yes | yes | yes | | |
| An engineer | yes | yes | | yes | |
| An admin | yes | yes | yes | yes | yes |

- Whoever joins is a customer until an admin gives them a role.
- The cautions are all that a customer learns of the faults, or of either mark, and a caution names no fault. They learn nothing of a draft, or of a symptom or a remedy beyond what a published guide shows.

### Walking a fault through a guide
- A fault shows each symptom always, sometimes or never. "Sometimes" goes down both answers each time that it's asked about, so even "yes, then no" has to end well.
- A try stops the faults that it cures, and every other goes on by No. A skip leads where No does, but rules out no fault.
- An ending's remedy is *wrong* for a fault that reaches it and needs something else. A try is wrong for such a fault only if its remedy isn't marked *safe to try*, or the fault is marked *dangerous*. A referral is never wrong, and is all that's right for a fault with no remedy.
- A remedy, at an ending or a try, is *untested* if it neither cures nor is wrong for any recorded fault that reaches it.
- Only a customer's cautions allow for skips. Publishing, and all the findings and counts that staff see, go by customers who skip nothing.

### Publishing
- What's in a draft lets it be published exactly when it has no unfinished branch, even one that no fault reaches, and no wrong or untested ending or try. That goes by every fault and mark that's recorded at that moment, whatever the guide's subject.
- Customers follow a guide's questions as they were published. Editing its draft changes nothing for them.
- An edition is never rewritten, and is only deleted with its guide, which has to be withdrawn first. What's live is the guide's newest edition.

### What a customer is shown
- An ending or a try comes with a caution exactly when it's wrong for some recorded fault that could give the customer's own answers and skips. A step that's already showing follows later changes for as long as the page can reach the server.
- However a customer comes to a remedy, its steps wait until the server has said afresh whether they need a caution. Every caution says to contact support first.
- So a customer who has a recorded fault and answers truthfully never arrives, without a caution, at a remedy other than their own, unless it's a safe try and their fault isn't dangerous.
- A skipped try is never listed as tried, and one that was tried is never listed as skipped.

### Working together
- No guide ever stops an engineer from adding or changing a fault, or from changing a mark.
- A symptom or a remedy can't be deleted while a fault, a draft or a live guide uses it, even just in a try.
- Nobody saves over, publishes or deletes a change that they haven't seen. Publishing or withdrawing a guide counts as a change to it.
- Undo never overwrites another writer's change.

## Other rules
The owner decided those that end in "(owner)".

### People
- Disabling an admin leaves their invitations, which another admin can withdraw. (owner)

### Faults, symptoms and remedies
- Two symptoms, two remedies or two faults can't have the same name, even with other capitals or with spaces at its ends.
- A fault needs at least one symptom. A new symptom starts as "never" for every fault.
- Both marks start unset, also in data from before there were any. All staff see them, and editing a remedy's steps doesn't clear its mark.
- An engineer may edit a symptom or a remedy that a live guide uses, and that brings no caution. A remedy's edit shows in live guides at once. A symptom's doesn't, since each guide has its own wording. (owner)
- If two engineers edit one fault at once, their changes are merged symptom by symptom. A fault's form stops once if that fault or the list of symptoms has changed while it was being filled in.
- A half-written fault is kept on the engineer's device until they save it, cancel it or sign out, so long as the symptoms that were chosen for it still exist.
- The table of faults says "Only sent to support" of a fault that has a remedy, brings no caution, and can't get to that remedy in any live guide. One that gets there only by a "sometimes" symptom is "Handled".

### Writing a guide
- Any writer may edit any draft. A guide can have 200 questions, and ask 20 in a row. A try counts as a question wherever questions are counted or limited.
- The writer alone answers for a question's words, and a guide needn't ask about dangerous faults first. (owner)
- Choosing a question's symptom fills in its usual question and hint. Each is left alone if it was last typed in while no symptom was chosen, and isn't blank, however many are then chosen.
- If another writer moves a question, or changes its symptom or a try above it, while it's being edited, the form closes, and quotes what was typed.
- A writer can put a try before any step, change its remedy, or remove it. Removing it keeps what follows, so they aren't asked first.
- If removing a question would take any other with it, the writer is asked first, and told how many would go in all. If the step changes while they're being asked, confirming removes nothing, and they're told.
- Going back to an earlier edition only changes the draft, which then has to pass today's faults. It's refused if that edition uses something that has since been deleted.
- The preview has a customer's buttons, and the cautions that they'd see if the draft were live. If another writer changes which tries are on the way to its step, it says that the step has been removed, and offers to start again.

### Suggestions
- A suggestion adds at most 40 questions, or as many as the guide has room for. At each question, the answer that fewer faults give may use only half of what's left.
- Where no symptom separates faults that need different things, and none of them is dangerous, it tries their safe remedies. The one that cures most comes first, and ties go by name.
- Once the faults that are left all need the same thing, it ends with that. If it runs out of questions, safe remedies or room, it refers to support.

### Undo
- Changing an ending, filling in a suggestion, adding or removing a question or a try, and changing a try are each offered for Undo for ten seconds. No other change is.
- Undo takes back a writer's changes one at a time, newest first, whichever guides they're in. After each, the change before it is offered for ten seconds, with its own message, if it was still on offer when the later one was made. Dismissing an offer ends the earlier ones too, and its time stands still while the pointer is on it.
- An Undo is refused if its step, or the way to it, has changed in some other way, even just in a question's words. The writer is told. Their earlier changes to that step, or to one above or under it, are no longer offered, and the rest still are.
- Nothing is offered while one of those changes, or an Undo, is being saved. If the change fails, or the Undo can't reach the server, what was on offer has another ten seconds.
- Leaving the page while Undo is offered brings no question and no warning, and ends the offer. A change or an Undo that the server hasn't answered brings both.

### Findings
- A fault that can reach several endings is counted under its worst: wrong, then unfinished, then support. One that meets a wrong try is counted under "Wrong ending", wherever it goes next, and the finding says whether the remedy isn't safe, the fault is dangerous, or both.
- The findings put wrong endings and tries first, then untested ones, then unfinished branches. The list of guides gives a draft's worst trouble, in that same order.
- The chart marks an untested ending or try, and doesn't draw it in green. An untested ending's finding says that it needs a referral or a recorded fault. A refusal to publish names each untested remedy, whatever else is wrong.
- A live guide stays live and unchanged if it comes to have untested endings or tries. The list of guides tells staff how many, and customers aren't told.
- Staff aren't told of a caution that only follows a skip, and a step that only serves those who skip can be pointless or untested. (owner)
- Pointless questions and look-alikes are only advice. (owner)
- A question is pointless if its symptom has already been asked about, if both answers lead to the same thing, if every fault that reaches it answers alike, or if they all need the same remedy. A try is never called pointless.
- The advice on two look-alikes names a try if one's remedy is safe and the other isn't dangerous. It goes by those two faults alone, so the chart may still find that try wrong for a third.

### Following a guide
- A try shows a remedy's steps and asks "Did that fix it?" Besides Yes and No it has a quieter button, "I can't try this now", even if it has a caution.
- "Your answers" lists what was tried and whether it helped, and lists a skip as "Skipped" and "Not tried". Each counts as one answer, and any answer can be changed.
- An address keeps a skip, as "s". One that skips a question leads to the first question.
- When a new edition goes live, a customer who has the guide open is told, and moves to it.
- A caution is above the steps, is headed "Caution: contact support before you try this", and gives the contact unless that's blank. A try's says that the steps may not be safe, and an ending's that they may not help and may not be safe. Each reads the same whichever fault or mark brought it.
- While a remedy's steps wait for the server, the customer sees the step that they're leaving, or "Checking this step…". If the server can't be reached they're told, and the step comes by itself once it can.

### The support contact
- While it's blank, or only white space, or is still exactly the sample's, the list of guides and the confirmation to publish say so. An admin gets a link to set it, and other staff are told to ask an admin. That stops no guide, and the help site says nothing of it.

### The sample
- An admin can load it only while there are no symptoms, remedies or guides. Its two passing guides go live as it's loaded.
- It marks "Reset the boiler", "Replace the batteries" and "Reseat the thermostat" as safe, and "Scorched terminal" as dangerous.
