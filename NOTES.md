# Notes

## Open questions
Each has the answer that the app gives today.

- **Does the secretary count toward the minimum?** No. The members and the chair do. The secretary may read and post, and a tie shuts them out like anyone else.
- **What is the minimum?** Three, until an officer changes it. It's the same for every application.
- **Does a thread with too few members stop?** No. The brief says to warn, so those who are left can still talk.
- **May someone who is shut out be told which tie did it, or that the thread is short of members?** No. "Only the title" is taken literally.
- **When exactly are the two years over?** Once the second anniversary of the end date has passed in every time zone, which is noon UTC on the next day. A tie that ended on February 29 blocks through February 28.
- **Is a post marked if the tie only began after it was written?** Yes. Ties have no start date, so the warning says when the tie was declared, and readers can judge.
- **Is ending your own tie a way of letting yourself back in?** No, though it does start the two years. You can date the end three months back, so you could be back in after 21 months without an officer having agreed.
- **What if every officer has a tie to an application?** Then none of them can edit or close it, or see that it's short of members. The secretary can make another member a chair for as long as that takes.

## Rules that always hold
Who may see and do what:

| Who | Sees | Does |
|-|-|-|
| A visitor | The sign-in form | Nothing. People join by invitation |
| A member | Every title, the threads that they have no tie to, their own ties, and the organizations' names | Declares their ties, adds organizations, and posts |
| The chair | The same, and everyone's ties | The same. Also edits and closes applications, corrects other people's ties, links organizations, and sets the minimum |
| The secretary | What the chair sees, and everyone's email address | What the chair does. Also opens applications, invites people and gives roles |

The chair and the secretary are the *officers*.

1. If you have a tie to the applicant or a partner that's current, or ended within two years, you see only the title. No role is let off.
2. From the moment that such a tie is saved, you can't post in that thread or change the application.
3. Nobody who is shut out counts toward the minimum.
4. What you posted before you were shut out stays visible to the others, with a warning.
5. A post is in its writer's name, and is never changed or removed.
6. Only you declare your ties. A tie is never removed, and each correction is recorded.
7. Nothing that you do yourself lets you back into a thread.
8. Only the secretary opens an application, and only an officer changes one, or the minimum.
9. Only an officer with no tie to an organization corrects other people's ties to it, or renames, links or separates it. For a link, that goes for both of its ends.
10. Nobody posts in a closed thread.
11. A link leads straight to an organization's main name, and never to another link.
12. Every edit, closing and reopening is noted in the thread.

## Other rules
- An end date can't be in the future. Until it comes, the tie is current.
- You can lengthen your own tie, or give it an end date up to three months back. Anything else takes an officer.
- A tie that's struck out as a mistake stays on the record, but blocks nothing and marks no posts.
- A post keeps its warning after the tie has run out. It loses it if the organization is taken off the application, or an officer's correction shows that the tie didn't apply then.
- A thread's readers see who has stepped out, and a warning names the organization and the day that the tie was declared. The kind of tie and its note are only for its owner and the officers.
- A thread can be closed with too few members, and its record then says so. An officer who has missed a post or a late tie is asked to look again first.
- Ties apply to closed threads too.
- Someone counts toward the minimum from when they accept their invitation until they're marked as left.
- Everyone can read the list of organizations, including one that was just added for an application. It doesn't say who added a name, or why.
- An organization can't be added twice under names that differ only in case, accents, spacing, punctuation or words such as "the" and "Inc." If it's listed under two other names, an officer links them, and a tie to either counts for both.
- Everyone is asked to confirm their ties when they join, and again after a year. That's a reminder, and doesn't keep them from reading.
