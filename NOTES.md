# Notes

## Open questions
None.

## Rules that always hold
Who may see and do what:

| Who | Sees | Does |
|-|-|-|
| A visitor | The sign-in form | Nothing. People join by invitation |
| A member | Every title, the threads that they have no tie to, their own ties, and the organizations' names | Declares their ties, adds organizations, posts and votes |
| The chair | The same, and everyone's ties | The same. Also edits and closes applications, calls, ends and cancels votes, corrects other people's ties, links organizations, and sets the minimum |
| The secretary | What the chair sees, and everyone's email address | What the chair does, apart from voting. Also opens applications, invites people and gives roles |

The chair and the secretary are the *officers*. Someone is *eligible* in a thread while they count toward its minimum.

1. If you have a tie to the applicant or a partner that's current, or ended within two years, you see only the title, and nothing of a vote, even your own ballot. No role is let off.
2. From the moment that such a tie is saved, you can't post or vote in that thread, or change the application.
3. Nobody who is shut out counts toward the minimum.
4. What you posted before you were shut out stays visible to the others, with a warning.
5. A post is in its writer's name, and is never changed or removed.
6. Only you declare your ties. A tie is never removed, and each correction is recorded.
7. No change that you make lets your account back into a thread, though a tie that you end does run out.
8. Only the secretary opens an application, and only an officer changes one, or the minimum.
9. Only an officer with no tie to an organization corrects other people's ties to it, or renames, links or separates it. For a link, that goes for both of its ends.
10. Nobody posts in a closed thread.
11. A link leads straight to an organization's main name, and never to another link.
12. Every edit, closing and reopening is noted in the thread, and so is each call and cancellation of a vote.
13. Linking a main name and at once separating it leaves everyone shut out of just what they were before.
14. An application never changes while its thread is closed.
15. Your own correction never gives a tie an end date before the last one that another person gave it.
16. A new Recommended or Declined is always what the ballots of those eligible at that moment give, and they number at least the vote's minimum. An award is the amount that was voted on, and comes only with Recommended.
17. Only you cast or change your ballot, and none changes once its vote is over. No ballot carries over to another vote.
18. Only an officer who isn't shut out calls, ends or cancels a vote. Its amount, its wait and its minimum never change.
19. A vote never outlasts a change to its application, or the closing of its thread.
20. The total under an applicant's other applications is exactly the sum of the awards listed above it.
21. Each line of that list is true of its application as it stands now, and none is listed twice.
22. A tie or an application gets only an organization whose name you typed, or that you picked from the list yourself.
23. A vote is called on the amount that its form opened with, or that its caller typed.
24. A search of the register for an organization shows every tie that counts for it.

## Other rules
- The members and the chair count toward the minimum, and the secretary doesn't. The secretary may read and post, and a tie shuts them out like anyone else.
- The minimum is three, until an officer changes it. It's the same for every application.
- A thread with too few members gets a warning, and those who are left can still talk.
- Someone who is shut out isn't told which tie did it, or that the thread is short of members. They see none of its notes or warnings.
- The two years are over once the second anniversary of the end date has passed in every time zone, which is noon UTC on the next day. A tie that ended on February 29 blocks through February 28.
- A post is marked even if the tie only began after it was written. Ties have no start date, so the warning says when a late tie was declared, and readers can judge.
- If every officer has a tie to an application, none of them can edit or close it, run a vote on it, or see that it's short of members. The secretary can make another member a chair for as long as that takes.
- An end date can't be in the future. Until it comes, the tie is current.
- You can lengthen your own tie, or give it an end date up to three months back. Anything else takes an officer. The last end date that an officer gave it still binds you after the tie has been made current, or struck out. A save that changes nothing isn't a correction, and gives no date.
- A tie that's struck out as a mistake stays on the record, but blocks nothing and marks no posts.
- A post keeps its warning after the tie has run out. It loses it if the organization is taken off the application, or an officer's correction shows that the tie didn't apply then.
- A thread's readers see who has stepped out, and a post has one warning for each organization, however many names that has. It goes by the first declared of the writer's ties to it that mark that post. It uses that tie's name for the organization, and gives the day that it was declared if that came after the post. The kind of tie and its note are only for its owner and the officers.
- While no vote is under way, a thread can be closed as Withdrawn, or as Referred, which leaves the decision to the foundation's trustees. That works with too few members, and its record then says so. An officer who has missed a post, a warning or a change in who is eligible is asked to look again first.
- The note of an edit names the organizations that it added or took off, and gives the old amount and the new if that changed.
- An open thread says who last changed the minimum, when, and from what, if that was after the thread was first opened. Saving the same number isn't a change.
- Reopen asks first, and says that the outcome and any award come off. For Recommended or Declined, it adds that deciding again takes a new vote. If the thread has changed since the question was asked, as by a newer closing, the question is taken back, or a yes only asks the officer to look again.
- Ties apply to closed threads too.
- A closed thread takes those whom its latest closing counted as eligible, and whoever closed it. It names each who is shut out now, or would have been at the closing, by the name that they had then, and its card shows that there's such a tie.
- A closed thread and its card say "too few" if the members that its closing counted, less those with such a tie, are under the closing's own minimum. That includes one that was short when it was closed. The board's "Too few left" tab is only for open threads.
- Later changes of membership, role, name or minimum make no difference to those warnings. A closing's outcome and record stay as written.
- Someone counts toward the minimum from when they accept their invitation until they're marked as left.
- A post, or any other typed text, draws only in the space for its own lines. Accents that pile up past that are cut off on screen, and what's saved and sent doesn't change.
- An unsent post or an unsaved edit isn't kept on the device, so the page asks before you leave it.
- An organization can't be added twice under names that differ only in case, accents, spacing and punctuation, or in separate words such as "the" and "Inc." If it's listed under two other names, an officer links them, and a tie to either counts for both.
- Wherever an organization is chosen, a listed name that you've typed is offered first, in any spelling that counts as the same, and Enter chooses it. If several fit, Enter takes only one that's spelled as you typed it, apart from spaces at its ends. With any other text, Enter alone chooses nothing, adds nothing and doesn't send the form.
- The form for linking suggests only main names, but takes a linked one that's typed in full, which stands for its main name. Enter sends that form once its field has a name just as it's listed.
- The message after a declaration names the organization, whether or not the tie blocks.
- A link joins two main names, and separating a name cuts only its own link. It takes back every name that it brought, apart from those separated since. A link that an older release saved counts as made to the name that it led to at the upgrade.
- A search of the register for any of an organization's linked names finds the ties to all of them, as the links stand now. It looks for each word as it's typed, apart from case and accents. A row keeps the name that its tie was declared under, and gives the main name if that differs.
- Nobody is invited under, or renamed to, a name that someone else has, whether they're invited, serving or left. Case, spaces and invisible characters are ignored, so "Jo Ann" is "Joann", but accents count. Two people who already share a name keep it, and can be invited again under it. If "Secretary" is taken, one that ADMIN_EMAIL adds is "Secretary 2".
- Everyone is asked to confirm their ties when they join, and again after a year. That's a reminder, and doesn't keep them from reading.

## Votes
- A vote is called in an open thread that has enough eligible members and no vote under way. It's on whole dollars, above zero and no more than any amount requested. Its wait is 0 to 30 days of 24 hours, and the form suggests 7.
- The form suggests the amount that was requested when it opened, and doesn't follow a later change. An award above the present request is still refused.
- A vote keeps the minimum that was in force when it was called, and its closing records that one.
- Each eligible person votes yes, no or abstain, and can change that until the vote is ended or canceled, even after the wait. A ballot can't be taken back. A ballot or a cancellation that was meant for an earlier vote is refused.
- Readers see each ballot by name, the tally, who has yet to vote, and when the wait is over. A ballot isn't a post, and doesn't show as new on the board.
- A ballot counts just while its voter is eligible. Otherwise it's marked as not counted, with the first of these reasons that applies: they have a tie, they've left, or they're a secretary.
- A vote can be ended once its wait is over, or sooner if everyone eligible has voted. It needs its minimum of counted ballots, abstentions included. A refusal says all that's missing. A vote never ends by itself.
- More yes than no closes the thread as Recommended, with the award, and anything else as Declined. The record has the amount, the tally and each ballot, counted or not.
- An officer who ends a vote is asked to look again if they've missed a change in the ballots, or anything that would stop another closing. Missing a post or a ballot doesn't stop a call or a cancellation.
- An edit that changes anything in the application cancels its vote, and the form warns of that while one is under way. Renaming or linking an organization isn't an edit.
- A canceled vote's note keeps its ballots as they stood, with the names and marks that they had then. If an edit canceled it, that's just before the edit.
- If someone whom a closed thread names for a tie had a counted ballot, the thread also shows the tally without those ballots. If that's under the vote's minimum, or gives the other outcome, the thread and its card say "in doubt". A ballot that wasn't counted at the closing is never added back.
- Reopening takes the award and the doubt off the heading and the card, and doesn't bring the vote back. A closing from before there were votes has no award or tally, and is never in doubt.
- A card shows a vote under way, or the award. The tab "Awaiting your ballot" lists the votes in which you're eligible and have no ballot, even after their wait.

## Other applications from this applicant
- A thread, open or closed, lists the other applications whose applicant is the same, under any of its linked names. Being a partner doesn't count. The most recently opened is first, and reopening one doesn't move it.
- A line has the title as a link, the day that it was opened, any amount requested, and Open or else the outcome, with any award and any doubt.
- The total counts an award that's in doubt, but not a vote under way or the thread's own award. It's given even if it's $0, but not when there's nothing to list.
- An application that you're shut out of is in neither the list nor the total. The section always says that it leaves those out, so it never shows whether there is one.
- A change in the section isn't a change to the thread. It doesn't show as new, cancel a vote, or make an officer look again.
