# Notes

## Open questions
Each has the answer that the app gives today.

- **Does the secretary count toward the minimum?** No. The members and the chair do. The secretary may read and post, and a tie shuts them out like anyone else.
- **What is the minimum?** Three, until an officer changes it. It's the same for every application.
- **Does a thread with too few members stop?** No. The brief says to warn, so those who are left can still talk.
- **May someone who is shut out be told which tie did it, or that the thread is short of members?** No. "Only the title" is taken literally.
- **When exactly are the two years over?** Once the second anniversary of the end date has passed in every time zone, which is noon UTC on the next day. A tie that ended on February 29 blocks through February 28.
- **Is a post marked if the tie only began after it was written?** Yes. Ties have no start date, so the warning says when the tie was declared, and readers can judge.

## Rules that always hold
Who may see and do what:

| Who | Sees | Does |
|-|-|-|
| A visitor | The sign-in form | Nothing. People join by invitation |
| A member | Every title, the threads that they have no tie to, their own ties, and the organizations' names | Declares their ties, adds organizations, and posts |
| The chair | The same, and everyone's ties | The same. Also edits and closes applications, corrects other people's ties, links organizations, and sets the minimum |
| The secretary | What the chair sees, and everyone's email address | What the chair does. Also opens applications, invites people and gives roles |

The chair and the secretary are the *officers*.

1. If you have a tie to the applicant or a partner that's current, or ended within two years, you see only the title. No role is let off.
2. From the moment that such a tie is saved, you can't post in that thread or change the application.
3. Nobody who is shut out counts toward the minimum.
4. What you posted before you were shut out stays visible to the others, with a warning.
5. A post is in its writer's name, and is never changed or removed.
6. Only you declare your ties. A tie is never removed, and each correction is recorded.
7. Nothing that you do yourself lets you back into a thread.
8. Only the secretary opens an application, and only an officer changes one, or the minimum.
