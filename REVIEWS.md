# Reviews

## 2027-01-08, of 1e8c627
**No bug found.** I read the server and the page, and tried:
- **The built server:** a stranger, a member on officers' routes, ending a vote twice, two secretaries demoting each other at once, a kill during a vote, and restarts with other values of ADMIN_EMAIL.
- **Edges:** the day on each side of the two years, the three months and the future, 25 pairs of spellings of an organization, and odd names, titles and amounts.
- **The page:** a post, a tie or a ballot that arrives while an officer is confirming, two officers editing at once, voting in two threads by way of the new list, double presses, a slow line, a lost reply, Back after a tie, being removed or demoted with a tab open, another time zone, and a narrow phone.
- **An upgrade** from the first release's build, whose Recommended is listed with no award.
- **Size:** the ten-year script, and then 600 applications, 2,000 organizations and 1,000 posts in Chromium. Nothing was slow.

### For the owner to decide
NOTES.md or README.md allows each of these, but they could hurt someone. I saw each happen. The worst is first.

1. **One officer can make an award alone.** With five eligible, the chair set the minimum to 1, called a vote on $50,000 with no wait, voted yes, ended it, and set the minimum back to 3. The card and the applicant's other threads show an ordinary Recommended. Only the closing's record shows that it needed one ballot. Should the wait or the minimum have a floor?
2. **An officer who is shut out can turn a vote.** It stood at 2 to 2, which is Declined. The tied secretary marked a no voter as left, and brought him back once the chair had ended it. It's Recommended, and not in doubt. A tied chair did the same by linking one of that voter's organizations to the partner, and separating it afterward. The record shows the uncounted ballot, but not who caused that.
3. **An officer can clear "in doubt", with no note in the thread.** A chair who was shut out by the applicant struck out a voter's tie to the partner. The doubt went, and that voter could read again. A chair can also clear a doubt about her own ballot, and the warnings on her own posts: once her tie had run out, she separated the name that it was under.
4. **A reader can be shown too small a total.** Ann had a tie to the partner on the applicant's one earlier award. She was sent an empty list, while Bo was sent $700. This is the open question in NOTES.md. Awards from before there were votes add nothing either.
5. **A tie that begins after a vote puts it in doubt.** Ann declared a current tie 20 days after a vote of 3 to 0, and the award became "in doubt". Ties have no start date, so she can't say that it's new. Unlike a post's warning, the doubt doesn't say when the tie was declared.
6. **Reopen takes one press, and only a new vote brings the award back.** It doesn't ask first, as ending or canceling a vote does.
7. **The suggested award can change while "Call a vote" is open.** It showed 12500, the secretary changed the request to $125,000, and the field followed with no notice. The chair's press called a vote on $125,000. An amount that she has typed is kept.
8. **Some spellings of one organization are listed twice,** as "Arts Co." and "Arts Co.Inc.", or "Oak Hall" and "Oak Hall, L. L. C." A member with a tie to the first "Arts Co." could read an application from the second. It's up to an officer to notice, and link them.
9. **One member can make a thread unreadable for good.** By 6,500 posts of 5,000 emoji, reading it gave a 507. The board still worked.

## 2027-01-08, a second look, of c828059
**One bug found.** I read the server and the page again, and tried what the review above didn't:
- **Real keys in Chromium:** the pickers, dates, amounts in two locales, the register's search, and dialogs inside the tables.
- **Unsent text** when the thread closes, a link is followed, the session ends, the server is down, or it's upgraded under an open tab.
- **Sessions:** Back after signing out, two people at one browser, ten tabs, a hidden tab, a tie that runs out on screen, and a saved request sent again after a tie.
- **Invitations:** odd addresses, a repeat, an expired link, and a mail relay that's down across a kill or refuses one address.
- **The data folder:** each file cut short, damaged or missing, and a second server on it.

I couldn't try `stet deploy docker`, its backup, or a release's `--verify`, which need tools that weren't installed. The release itself passed.

### The bug
**Typing an organization's exact name and pressing Enter can choose a different organization.**
- **Input:** the directory has "Eastside Food Bank" and "Food Bank". In a Food Bank thread, Cy presses "I have a tie", types `Food Bank`, and presses Enter to choose it and Enter to declare.
- **The right answer:** a tie to Food Bank, which shuts him out. He typed its whole name, just as it's listed. The form for linking, given that text and Enter, does choose Food Bank.
- **What it did:** it offered Eastside Food Bank first, and saved the tie to that. It said "Your tie is declared, and applies from now", and he could still read and post. Only an officer can strike out the wrong tie.
- **The Applicant field does the same.** The secretary typed `Food Bank` and Enter, and the thread was opened for Eastside Food Bank. Ann, who had a tie to Food Bank, was let in. `Library` chooses "Friends of the Library" in the same way.

The form does show the wrong name before it's sent, so someone who looks can catch it. The message afterward names no organization.

### For the owner to decide
These add to the nine above. I saw each happen, and the worst is first.

10. **A secretary who is shut out can read the thread unseen.** She invited a second address of her own as a secretary, and read the posts from there. The thread showed the others no change, since a secretary has no seat. README.md's Limits allow a second account.
11. **A new email address leaves a member's ties behind.** An address can't be changed, so Cy was marked as left and invited again. He could then read a thread that his earlier tie had shut him out of. A tie that he declared from the new account didn't mark his old post, or put a 3 to 0 vote of his in doubt. Nobody can declare a tie for an account that has left.
12. **The secretary can change who seems to have written a post.** While shut out, she swapped Ann's and Bo's names in three renamings. Each one's post then showed under the other's name, with no note in the thread. Limits allows this too.
13. **The register's search misses linked names.** With Food Pantry linked to Food Bank, a search for "Food Bank" left out Cy, whose tie to Food Pantry shuts him out of its threads.
14. **Enter on a new organization's name chooses a listed one that shares a word.** `Food Co-op` and Enter chose Food Bank. That may be meant to prevent duplicates, but it can do the same harm as the bug.
15. **A reason is dropped without a word if the tie's term isn't changed.** The chair typed "Checked with Cy" under "Reason, for the record" and saved. The dialog closed as usual, and nothing was recorded.
16. **A post can draw outside its box, for good.** One letter with 800 accents drew a line through its own warning, and up through the vote to the title.
