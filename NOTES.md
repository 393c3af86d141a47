# Notes
README.md says what *shut out*, *officer*, *eligible* and *the minimum* mean. It also has the limits, and says what's proved.

## Rules that always hold
| Who | Sees | Does |
|-|-|-|
| A visitor | The sign-in form | Nothing. People join by invitation |
| A member | Every title, the threads that they have no tie to, their own ties, and the organizations' names | Declares their ties, adds organizations, posts and votes |
| The chair | The same, and everyone's ties | The same. Also edits and closes applications, calls, ends and cancels votes, corrects other people's ties, links organizations, and sets the minimum |
| The secretary | What the chair sees, and everyone's email address | What the chair does, apart from voting. Also opens applications, invites people and gives roles |

1. From the moment that a tie shuts you out, whatever your role, you see only the title of that thread, open or closed. You can't post or vote in it or change its application, and you don't count toward the minimum.
2. A post is in its writer's name, and is never changed or removed. If they're shut out later, it stays visible to the others, with a warning.
3. Only you declare your ties. A tie is never removed, and each correction is recorded.
4. No change that you make lets your account back into a thread, though a tie that you end does run out. You can never give your tie an end date before the last one that an officer gave it, even after it has been made current or struck out.
5. Only the secretary opens an application, and only an officer changes one, or the minimum. Only an officer with no tie to an organization corrects other people's ties to it, or renames, links or separates it. For a link, that goes for both of its ends.
6. A link leads straight to a main name. Linking a main name and at once separating it leaves everyone shut out of just what they were before.
7. Every edit, closing and reopening is noted in the thread, and so is each call and cancellation of a vote.
8. A closed thread takes no posts, and its application never changes. A closing's record stays as it was written.
9. Only an officer who isn't shut out calls, ends or cancels a vote. It's on the amount that its form opened with or its caller typed, and has the minimum that was in force then. Neither of those ever changes, and nor does its wait.
10. Only you cast or change your ballot. None changes once its vote is over, or carries over to another.
11. A vote never outlasts the closing of its thread, or an edit that changes anything in its application. Renaming or linking an organization isn't an edit.
12. A new Recommended or Declined is what the ballots of those eligible at that moment give, and they number at least the vote's minimum. An award is the amount that was voted on, and comes only with Recommended.
13. Each line under an applicant's other applications is true of that application now. None is listed twice, and the total is exactly the sum of their awards.
14. A tie or an application gets only an organization whose name you typed, or that you picked from the list yourself.
15. A search of the register for an organization shows every tie that counts for it, as the links stand now.

## Other rules
### People
- Someone is serving from when they accept their invitation until they're marked as left.
- Nobody is invited under, or renamed to, a name that someone else has, whether they're invited, serving or left. Case, spaces and invisible characters are ignored, so "Jo Ann" is "Joann", but accents count. Two people who already share a name can be invited again under it. If "Secretary" is taken, one that ADMIN_EMAIL adds is "Secretary 2".
- Everyone is asked to confirm their ties when they join, and again after a year. That doesn't keep them from reading.
- If every officer has a tie to an application, the secretary can make another member a chair to handle it.

### Ties
- The two years are over once the second anniversary of the end date has passed in every time zone, which is noon UTC on the next day. A tie that ended on February 29 blocks through February 28.
- An end date can't be in the future. You can lengthen your own tie, or give it an end date up to three months back, and anything else takes an officer. A save that changes nothing isn't a correction, and gives no date.
- A tie that's struck out as a mistake stays on the record, but blocks nothing and marks no posts.
- The message after a declaration names the organization, whether or not the tie blocks.
- Someone who is shut out isn't told which tie did it, and sees nothing of a vote, even their own ballot. A thread's readers see who has stepped out, but a tie's kind and note are only for its owner and the officers.
- A post has one warning for each organization, however many names that has. It goes by the first declared of the writer's ties to it that mark the post. It uses that tie's name for the organization, and gives the day that it was declared if that came after the post. Ties have no start date, so even one that began after a post marks it.
- The register's search looks for each word as it's typed, apart from case and accents. A row keeps the name that its tie was declared under, and gives the main name if that differs.

### Organizations
- One can't be added twice under names that differ only in case, accents, spacing and punctuation, or in separate words such as "the" and "Inc."
- Wherever one is chosen, a listed name that you've typed is offered first, in any such spelling, and Enter chooses it. If several fit, Enter takes only one that's spelled as you typed it, apart from spaces at its ends. With any other text, Enter alone does nothing.
- The form for linking suggests only main names, but takes a linked one that's typed in full, which stands for its main name. Enter sends that form once its field has a name just as it's listed.
- Separating a name cuts only its own link. It takes back every name that it brought, apart from those separated since.

### Threads
- The note of an edit names the organizations that it added or took off, and gives the old amount and the new if that changed.
- An open thread says who last changed the minimum, when, and from what, if that was after it was first opened. Saving the same number isn't a change.
- Typed text draws only in the space for its own lines. Accents that pile up past that are cut off on screen, but are still saved and sent.
- An unsent post or an unsaved edit isn't kept on the device, so the page asks before you leave it.

### Votes
- A vote is called in an open thread that has enough eligible members and no vote under way. It's on whole dollars, above zero and no more than any amount that's requested now. Its wait is 0 to 30 days of 24 hours. The form suggests 7 days, and the amount that was requested when it opened.
- You can change your ballot until the vote is ended or canceled, even after the wait, but can't take it back. A ballot or a cancellation that was meant for an earlier vote is refused.
- Readers see each ballot by name, the tally, who has yet to vote, and when the wait is over. A ballot doesn't show as new on the board. One that doesn't count is marked with the first of these reasons that applies: its voter has a tie, has left, or is a secretary.
- A vote never ends by itself. It can be ended once its wait is over, or sooner if everyone eligible has voted. Abstentions count toward its minimum, and a refusal says all that's missing.
- The record of an ended or canceled vote has its amount, its tally and each ballot, counted or not, with the names and marks that they had then. If an edit cancels it, that's just before the edit, and the form warns of this.
- A card shows a vote under way, or the award. The tab "Awaiting your ballot" lists the votes in which you're eligible and have no ballot, even after their wait.

### Closing and reopening
- A thread can't be closed as Withdrawn or Referred while a vote is under way. Both work with too few members, and the record then says so. A closing by a vote records that vote's minimum.
- An officer who closes a thread is asked to look again if they've missed a post, a warning, or a change in the ballots or in who is eligible. Missing those doesn't stop a call or a cancellation.
- A closed thread's warnings go by its latest closing, and later changes of membership, role, name or minimum make no difference to them. It names people as they were named then, and its card shows that there's such a tie. Both say "too few" if the members that it counted, less those with a tie, are under its own minimum, even if it was already short. The tab "Too few left" is only for open threads.
- If someone who is named had a counted ballot, the thread also shows the tally without theirs, and its card shows any doubt. A ballot that wasn't counted at the closing is never added back. A closing from before there were votes has no award or tally, and is never in doubt.
- Reopening takes off the outcome, the award and any doubt, and doesn't bring the vote back. It asks first, and says what would come off and whether deciding again takes a new vote. If the thread changes meanwhile, the question is taken back, or a yes only asks the officer to look again.

### An applicant's other applications
- A thread, open or closed, lists those with the same applicant, under any linked name. Being a partner doesn't count. The most recently opened is first, and reopening one doesn't move it.
- A line has the title as a link, the day that it was opened, any amount requested, and Open or else the outcome, with any award and any doubt.
- The total counts an award that's in doubt, but not a vote under way or the thread's own award. It's given even if it's $0, but not when there's nothing to list.
- The section always says that it leaves out those that you're shut out of, so it never shows whether there is one.
- A change in the section doesn't show as new, cancel a vote, or make an officer look again.
