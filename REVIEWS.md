# Reviews

## 2027-01-08, of 1e8c627
**No bug found.** I read the server and the page, and tried:
- **The built server:** a stranger, a member on officers' routes, ending a vote twice, two secretaries demoting each other at once, a kill during a vote, and restarts with other values of ADMIN_EMAIL.
- **Edges:** the day on each side of the two years, the three months and the future, 25 pairs of spellings of an organization, and odd names, titles and amounts.
- **The page:** a post, a tie or a ballot that arrives while an officer is confirming, two officers editing at once, voting in two threads by way of the new list, double presses, a slow line, a lost reply, Back after a tie, being removed or demoted with a tab open, another time zone, and a narrow phone.
- **An upgrade** from the first release's build, whose Recommended is listed with no award.
- **Size:** the ten-year script, and then 600 applications, 2,000 organizations and 1,000 posts in Chromium. Nothing was slow.

### For the owner to decide
NOTES.md or README.md allows each of these, but they could hurt someone. I saw each happen. The worst is first.

1. **One officer can make an award alone.** With five eligible, the chair set the minimum to 1, called a vote on $50,000 with no wait, voted yes, ended it, and set the minimum back to 3. The card and the applicant's other threads show an ordinary Recommended. Only the closing's record shows that it needed one ballot. Should the wait or the minimum have a floor?
2. **An officer who is shut out can turn a vote.** It stood at 2 to 2, which is Declined. The tied secretary marked a no voter as left, and brought him back once the chair had ended it. It's Recommended, and not in doubt. A tied chair did the same by linking one of that voter's organizations to the partner, and separating it afterward. The record shows the uncounted ballot, but not who caused that.
3. **An officer can clear "in doubt", with no note in the thread.** A chair who was shut out by the applicant struck out a voter's tie to the partner. The doubt went, and that voter could read again. A chair can also clear a doubt about her own ballot, and the warnings on her own posts: once her tie had run out, she separated the name that it was under.
4. **A reader can be shown too small a total.** Ann had a tie to the partner on the applicant's one earlier award. She was sent an empty list, while Bo was sent $700. This is the open question in NOTES.md. Awards from before there were votes add nothing either.
5. **A tie that begins after a vote puts it in doubt.** Ann declared a current tie 20 days after a vote of 3 to 0, and the award became "in doubt". Ties have no start date, so she can't say that it's new. Unlike a post's warning, the doubt doesn't say when the tie was declared.
6. **Reopen takes one press, and only a new vote brings the award back.** It doesn't ask first, as ending or canceling a vote does.
7. **The suggested award can change while "Call a vote" is open.** It showed 12500, the secretary changed the request to $125,000, and the field followed with no notice. The chair's press called a vote on $125,000. An amount that she has typed is kept.
8. **Some spellings of one organization are listed twice,** as "Arts Co." and "Arts Co.Inc.", or "Oak Hall" and "Oak Hall, L. L. C." A member with a tie to the first "Arts Co." could read an application from the second. It's up to an officer to notice, and link them.
9. **One member can make a thread unreadable for good.** By 6,500 posts of 5,000 emoji, reading it gave a 507. The board still worked.
