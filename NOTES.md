# Notes

## Open questions
The brief leaves these open. Each says what the app does until the owner decides otherwise. The first three can send a customer to the wrong remedy with no caution, so they need an answer before the help site opens.
- **May an ending that no recorded fault reaches offer a remedy?** Yes, untested. A new symptom starts as "never" for every fault, so "Can you smell burning? Yes: replace the batteries" passes until an engineer gives that symptom to a fault. The question is only marked as pointless. The alternative is to require a referral there.
- **Who checks that a question's words match its symptom?** Only the writer. "Is the screen lit?" can be tied to "Blank screen", and passes though it sends everyone the wrong way. The alternative is to use only the engineers' wording, or to have an engineer approve any other.
- **May an engineer change what a symptom or a remedy means while a live guide uses it?** Yes, and nothing is tested again: the guide keeps its old question, and shows the new steps at once. The forms warn of that. The alternative is to put a caution on the guide until it's published again.
- **Can a “sometimes” symptom come or go while a customer is answering?** It's taken that it can. So if a path asks about one twice, "yes, then no" has to end well too, or the guide is refused, or that ending gets a caution. If such symptoms in fact hold still, that's a false alarm. It was kept as the safer choice: only a customer who does answer both ways sees the caution, and a writer clears the refusal by removing the second question, which is already marked as pointless.
- **Is a guide tested against every fault, or only those on its subject?** Against every one, as the brief says. So a guide about the screen has to send the heating faults to support, or cure them.
- **Do pointless questions and look-alike faults stop a guide from being published?** No, they're advice. Only a wrong ending or an unfinished branch does.
- **May a guide be published while no fault is recorded?** Yes. It gets its cautions as faults are added.
- **Should a caution name the fault?** It doesn't, since the fault table may hold defects that haven't been announced.
- **Should removing a question ask first?** It doesn't, even if that takes the whole draft with it. Undo is offered for ten seconds, or until the next change, and after that only a published edition can be brought back.
- **May a guide go live while there's no support contact?** Yes, and a referral then doesn't say how to reach support.
- **Should the sample go live?** Two of its made-up guides do as soon as it's loaded, with a made-up phone number if none has been set.

## Rules that always hold
### Who may see and do what
| | Follow live guides | See drafts and faults | Write, publish and withdraw guides | Keep faults, symptoms and remedies | Give roles, set the support contact |
|-|-|-|-|-|-|
| A customer, signed in or not | yes | | | | |
| A writer | yes | yes | yes | | |
| An engineer | yes | yes | | yes | |
| An admin | yes | yes | yes | yes | yes |

Whoever joins is a customer until an admin gives them a role. A writer can't change a fault to get a guide to pass.

The cautions are all that a customer learns of the faults. They learn nothing of a draft, or of a symptom or a remedy beyond what a published guide shows.

### Guides
- A guide is published only if every fault that's recorded at that moment reaches its own remedy or a referral to support.
- A guide is refused only if a branch is unfinished, or a truthful customer who has a recorded fault would end at the wrong remedy.
- A live guide has no unfinished branch, even one that no fault reaches.
- Customers follow a guide's questions as they were published. Editing its draft changes nothing for them.
- A published edition is never rewritten, and is only deleted with its guide. What's live is the guide's newest edition.
- A customer sees a caution on a live ending exactly while some recorded fault would wrongly reach it.
- No guide ever stops an engineer from adding or changing a fault.
- A symptom or a remedy can't be deleted while a fault, a draft or a live guide uses it.
- Nobody saves over, publishes or deletes a change that they haven't seen. Publishing or withdrawing a guide counts as a change to it.

## Other rules
- A fault shows each symptom always, sometimes or never. "Sometimes" is walked down both answers each time that it's asked about, and both have to end well. A new symptom starts as "never" for every fault.
- A fault needs at least one symptom.
- If two engineers edit one fault at once, their changes are merged symptom by symptom. A fault's form stops once if that fault or the list of symptoms has changed while it was being filled in.
- A half-written fault is kept on the engineer's device until they save it, cancel it or sign out.
- A fault that customers can't cure themselves has no remedy. Only a referral is right for it.
- Two symptoms, two remedies or two faults can't share a name.
- An edit to a remedy shows in live guides at once. An edit to a symptom doesn't, since each guide has its own wording.
- Any writer may edit any draft. A guide can have 200 questions, and ask 20 in a row.
- If another writer moves a question or changes its symptom while it's being edited, the form closes, and quotes what was typed.
- A live guide has to be withdrawn before it can be deleted.
- When a new edition goes live, a customer who has the guide open is told, moves to it, and keeps their answers up to the first question that has changed.
- Going back to an earlier edition only changes the draft, which then has to pass today's faults. It's refused if that edition uses something that has since been deleted.
- An admin can load the sample only while there are no symptoms, remedies or guides.
- A question is pointless if its symptom has already been asked about, if both answers lead to the same thing, if every fault that reaches it answers alike, or if they all need the same remedy.
- Two faults are look-alikes unless there's a symptom that one always shows and the other never does.
- A fault that can reach several endings is counted under its worst: wrong, then unfinished, then support.
- A suggestion adds at most 40 questions, or as many as the guide has room for, and refers to support whatever it doesn't separate. At each question, the answer that fewer faults give may use only half of what's left.
