# Notes

## Open questions
None.

## Rules that always hold
### Who may see and do what
| | Follow live guides | See drafts and faults | Write, publish and withdraw guides | Keep faults, symptoms and remedies, and their marks | Give roles, set the support contact |
|-|-|-|-|-|-|
| A customer, signed in or not | yes | | | | |
| A writer | yes | yes | yes | | |
| An engineer | yes | yes | | yes | |
| An admin | yes | yes | yes | yes | yes |

Whoever joins is a customer until an admin gives them a role. A writer can't change a fault or a mark to get a guide to pass.

The cautions are all that a customer learns of the faults, or of either mark. They learn nothing of a draft, or of a symptom or a remedy beyond what a published guide shows.

### Guides
An ending is *untested* if it offers a remedy and no recorded fault can reach it. A fault that reaches it through a "sometimes" symptom counts. So a referral is never untested, and nor is a wrong ending.

A *try* shows a remedy's steps and asks "Did that fix it?" A fault whose own remedy is tried stops there, and every other goes on by No. A remedy can be marked *safe to try*, and a fault *dangerous*. A try is *wrong* for a fault that reaches it and needs something else, if the remedy isn't safe to try or the fault is dangerous. It's *untested* if it isn't wrong, and cures no recorded fault that reaches it. Endings are judged without the marks.

A customer may *skip* any try, and goes on as No does. A skip rules out no fault, so even the one that the try would have cured goes on. Only a customer's cautions allow for that. Publishing, and all that staff are told of a guide, go by customers who skip nothing.
- A customer who has a recorded fault and answers truthfully is never asked, without a caution, to try a remedy other than their own, unless it's safe to try and their fault isn't dangerous. That holds whatever they skip.
- A skipped try is never listed as tried, and one that was tried is never listed as skipped.
- Apart from the button, skipping changes nothing for a customer who skips nothing.
- A guide is published only if every fault that's recorded at that moment ends at its own remedy or a referral to support, and meets no wrong try.
- When a guide goes live, each remedy that it offers, by a try or an ending, cures a recorded fault that gets there. An ending's is right for every one that does.
- A finished guide with no wrong or untested ending or try is never refused for what's in it.
- A live guide has no unfinished branch, even one that no fault reaches.
- Customers follow a guide's questions as they were published. Editing its draft changes nothing for them.
- A published edition is never rewritten, and is only deleted with its guide. What's live is the guide's newest edition.
- A customer sees a caution on a live ending exactly while some recorded fault would wrongly reach it, and on a live try exactly while it's wrong for some recorded fault. That goes by their own answers, so a step can have a caution after a skip and none after No.
- A customer never arrives at a remedy's steps without the caution that they need, and every caution says to contact support first.
- No guide ever stops an engineer from adding or changing a fault, or from changing a mark.
- A symptom or a remedy can't be deleted while a fault, a draft or a live guide uses it. Trying a remedy is using it.
- Nobody saves over, publishes or deletes a change that they haven't seen. Publishing or withdrawing a guide counts as a change to it.
- Undo never overwrites another writer's change.

## Other rules
### Decided by the owner
- The writer alone answers for a question's words.
- An engineer may edit a symptom or a remedy that a live guide uses, and that brings no caution.
- A "sometimes" symptom may come or go between two questions. So if a path asks about one twice, "yes, then no" has to end well too.
- A guide is tested against every fault, and not just those on its subject.
- Pointless questions and look-alikes are only advice.
- A guide may be published while no fault is recorded, but only if it offers no remedy.
- A caution names no fault.
- The sample's two passing guides go live as it's loaded.
- Findings and counts go by customers who skip nothing. So staff aren't told of a caution that only follows a skip, and a step that only serves those who skip is still pointless or untested.
- A guide needn't ask about dangerous faults first.
- Disabling an admin leaves their invitations, which another admin can withdraw.

### Cautions
- A caution is above the steps, is headed "Caution: contact support before you try this", and gives the contact unless that's blank. A try's says that the steps may not be safe, and an ending's that they may not help and may not be safe. Each reads the same whichever fault or mark brought it.
- However a customer comes to a try or an ending, its steps wait until the server has said afresh whether they need a caution. Meanwhile they see the step that they're leaving, or "Checking this step…". If the server can't be reached they're told, and the step comes by itself once it can.

### Tries
- Both marks start unset, also in data from before there were any. All staff see them. The sample marks "Reset the boiler", "Replace the batteries" and "Reseat the thermostat" as safe, and "Scorched terminal" as dangerous.
- Editing a remedy's steps doesn't clear its mark.
- Yes to a try ends the guide with a word of thanks, and No leads to a step of any kind. "Your answers" lists what was tried and whether it helped, and lets that be changed.
- A writer can put a try before any step, change its remedy, or remove it. Removing it keeps what follows, so they aren't asked first.
- A try counts as a question wherever questions are counted or limited. It's never called pointless.
- Wrong and untested tries count as wrong and untested endings do, in the findings, the counts and publishing. So a fault that meets a wrong try is counted under "Wrong ending", wherever it goes next. The finding says whether the remedy isn't safe, the fault is dangerous, or both.
- Every try, with a caution or without, has a third and quieter button, "I can't try this now". A question has only Yes and No. "Your answers" lists a skip as "Skipped" and "Not tried", and it counts and can be changed like any other answer.
- An address keeps a skip, as "s". One that skips a question leads to the first question.
- After a new edition, an answer to a try, or a skip of it, is kept only if the same remedy is tried at that place.
- The preview has the button too, and the cautions that a customer would see if the draft were live. If another writer changes which tries are on the way to its step, it says that the step has been removed, and offers to start again.
- Where no symptom separates faults that need different things, and none of them is dangerous, a suggestion tries their safe remedies. The one that cures most comes first, and ties go by name. Once the faults that are left all need the same thing it ends with that, and if it runs out of safe remedies or room it refers. It never adds a wrong or an untested try.
- The advice on two look-alikes names a try if one's remedy is safe and the other isn't dangerous. It goes by those two faults alone, so the chart may still find that try wrong for a third.
- The table of faults says "Only sent to support" of a fault that has a remedy, brings no caution, and can't get to that remedy in any live guide. One that gets there only by a "sometimes" symptom is "Handled".

### Untested endings
- A refusal to publish names the remedy of each untested ending or try, even if the draft has something else wrong with it too.
- The chart marks an untested ending, and doesn't draw it in green. The findings list it after the wrong endings and before the unfinished branches, and say that it needs a referral or a recorded fault.
- The list of guides gives a draft's worst trouble: wrong endings, then untested ones, then unfinished branches.
- A suggestion never adds an untested ending.
- A live ending can be untested if a fault has since been changed or deleted, or if it was published before that was refused. Its guide stays live and unchanged, and that alone brings no caution. The list of guides tells staff how many the live edition has. Customers aren't told.

### Removing a question
- If removing a question would take any other with it, the writer is asked first, and told how many would go in all. Undo is offered for ten seconds, whether or not they were asked.
- If the step changes while they're being asked, confirming removes nothing, and they're told.

### Undo
- Changing an ending, filling in a suggestion, adding or removing a question or a try, and changing a try are each offered for Undo for ten seconds. Editing a question or a title, and going back to an edition, aren't.
- Undo takes back a writer's changes one at a time, newest first. After each, the change before it is offered for ten seconds, with its own message, if it was still on offer when the later one was made. Dismissing an offer ends the earlier ones too, and its time stands still while the pointer is on it.
- An Undo is refused if its step, or the way to it, has changed in some other way. The writer is told. Their earlier changes to that step, or to one above or under it, are no longer offered, and the rest still are.
- Nothing is offered while one of those changes, or an Undo, is being saved. If the change fails, or the Undo can't reach the server, what was on offer has another ten seconds.
- Leaving the page while Undo is offered brings no question and no warning, and ends the offer. A change or an Undo that the server hasn't answered brings both.

### The support contact
- While it's blank, or is still exactly the sample's, the list of guides and the confirmation to publish say so. An admin gets a link to set it, and other staff are told to ask an admin. Publishing is still allowed, and the help site says nothing of it.
- A contact that's only white space counts as blank.

### The rest
- A fault shows each symptom always, sometimes or never. "Sometimes" is walked down both answers each time that it's asked about, and both have to end well. A new symptom starts as "never" for every fault.
- A fault needs at least one symptom.
- If two engineers edit one fault at once, their changes are merged symptom by symptom. A fault's form stops once if that fault or the list of symptoms has changed while it was being filled in.
- A half-written fault is kept on the engineer's device until they save it, cancel it or sign out.
- A fault that customers can't cure themselves has no remedy. Only a referral is right for it.
- Two symptoms, two remedies or two faults can't share a name.
- An edit to a remedy shows in live guides at once. An edit to a symptom doesn't, since each guide has its own wording.
- Any writer may edit any draft. A guide can have 200 questions, and ask 20 in a row.
- Choosing a question's symptom fills in its usual question and hint. Each is left alone if it was last typed in while no symptom was chosen, and isn't blank, however many are then chosen.
- If another writer moves a question, or changes its symptom or a try above it, while it's being edited, the form closes, and quotes what was typed.
- A live guide has to be withdrawn before it can be deleted.
- When a new edition goes live, a customer who has the guide open is told, moves to it, and keeps their answers up to the first question that has changed.
- Going back to an earlier edition only changes the draft, which then has to pass today's faults. It's refused if that edition uses something that has since been deleted.
- An admin can load the sample only while there are no symptoms, remedies or guides.
- A question is pointless if its symptom has already been asked about, if both answers lead to the same thing, if every fault that reaches it answers alike, or if they all need the same remedy.
- Two faults are look-alikes unless there's a symptom that one always shows and the other never does.
- A fault that can reach several endings is counted under its worst: wrong, then unfinished, then support.
- A suggestion adds at most 40 questions, or as many as the guide has room for, and refers to support whatever it doesn't separate or cure by a try. At each question, the answer that fewer faults give may use only half of what's left.
