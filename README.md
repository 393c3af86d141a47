# Stepping Out of the Room

A discussion board for a grants committee. Members declare their ties to local organizations, and the secretary opens a thread for each application. Anyone who has a tie to the applicant or a partner, or had one in the last two years, sees only the title. The board warns when too few members are left to talk, and marks earlier posts by someone who declares a tie late. The committee votes on an award in the thread, and only the ballots of those who are eligible count. Closing a thread records its outcome, any ballots and who had stepped out. The thread warns if someone who took part turns out to have a tie, and says if that puts the vote in doubt. Each thread also lists its applicant's other applications, with the total of their awards.

    ADMIN_EMAIL=you@example.com ADMIN_PASSWORD=a-long-password stet run

Open http://127.0.0.1:8080, sign in as that first secretary, and invite the committee under People. With no mail settings, the invitations' links are printed. `stet prove` checks the proofs, and `stet test --scripts` runs the tests, which need Node 22.15 or later, Chromium and Python 3.

NOTES.md says who may do what. In the code, start with src/conflicts.stet, which decides who is shut out, and then src/access.stet and src/rules.stet. A vote is run by src/votes.stet, counted in src/ballots.stet and ended in src/outcomes.stet. An applicant's other applications come from src/track_record.stet. The screens are in site/src/.

## What's proved, and what's only tested
"For every mutation" includes those that are added later. The other proofs are about today's routes.

| Rule | Proved | Only tested |
|-|-|-|
| You're shut out just when you have a tie to a listed organization that's current, or ended within two years | For every role, set of ties and date. The date turns at noon UTC, so the two years are never over early in any time zone | |
| That holds from the moment it's saved | A valid declaration is accepted and saved as entered, and shuts its owner out unless it has already run out. An application is saved with its applicant and every partner, when it's opened or edited. A secretary can always open a valid one | That a valid edit is accepted |
| A tie counts under all of an organization's names | No mutation makes a chain or a circle of links. Linking moves all of one organization's names and no others, and separating moves just one name and those on its list of what it brought. Linking a main name and at once separating it shuts everyone out of just what they were before | That a valid link or separation is accepted, that a name comes off those lists when it's separated, and which spellings count as the same name |
| Someone who is shut out sees only the title | The thread and the board send them just that. If they try to read, post, edit, close or reopen, or to call, vote in, end or cancel a vote, the reply depends on nothing saved but the title and their role. No route can read posts, a summary or a vote without that check | That no other route gives anything away, such as the partners |
| Everyone else sees it all | The board lists every application once, with its own details and award and, while it's open, its counts of members and marked posts. A thread has its own details, award and count, and every entry in order | The count of what's new to you |
| Someone who is shut out can't post, edit or close | For every mutation. Anyone else can post in an open thread, and it's saved as they wrote it | That an officer with no tie can close and reopen |
| They never count toward the minimum | The count is exactly the serving members and chair who aren't shut out, and is called too few just when it's under the minimum. The names beside it, and in a closing's record, have each serving member once, on the right side | That the application form's preview counts for the organizations that were chosen, and that an officer who has missed something is asked to look again |
| A closed thread shows the ties of those who had a part in it | A closing records just the eligible members and whoever closed it. The thread and its card are sent just those on a closing's record who are shut out, or would have been then, and are called too few just when the rest are under that closing's minimum | That it's the latest closing, and both warnings for one that the first release saved |
| A new Recommended or Declined is what the ballots of those eligible at that moment give | For every mutation: they number at least the vote's minimum, more yes than no gives Recommended with the amount voted on as the award, and anything else gives Declined with none. The record has the vote's minimum, amount and tally, and each ballot. No vote is ended during its wait while someone eligible has yet to vote | That a vote which is ready can be ended, what a refusal says, and that an officer who has missed a ballot is asked to look again |
| Only you cast or change your ballot, and none changes once its vote is over | For every mutation: a ballot is cast or changed only by its voter, while they're eligible, a vote starts with none, and no note or record changes. A ballot is accepted just when its voter is eligible and it names the vote that's under way, and is saved as they chose. A canceled vote's note has its ballots as they stood | That a later vote never has an earlier one's id |
| Readers see how a vote stands | A thread is sent each ballot once, counted just if its voter is eligible and otherwise with a true reason, along with the tally, who has yet to vote and the end of the wait. A card has the amount of a vote under way, and awaits you just when you're eligible and have no ballot | That the board's tab lists those cards |
| Only an officer with no tie calls, ends or cancels a vote, and its terms never change | For every mutation, as is that each of those adds an entry to the thread, that a vote starts with the minimum in force, and that none outlasts an edit or a closing. A call is accepted just when the thread is open, has enough members and no vote, and requested no less. Such an officer can always cancel it, and a save that changes nothing doesn't | What the entry for a call says, and the edit form's warning |
| A late tie can put a vote in doubt | The thread and its card are sent a second tally just when someone named for a tie had a counted ballot, and it leaves out just theirs. It's in doubt just when that's under the vote's minimum or gives the other outcome, so never for a closing with no vote. No mutation changes a closed thread's outcome or award, except to reopen it, which takes off both | That it's the latest closing |
| A thread lists its applicant's other applications | A reader is sent just the others that have that applicant under any linked name, and that they aren't shut out of, once each and in the board's order. Someone who is shut out of the thread gets no list. Each line has its application's own title, opening time, amount, outcome and award as they're saved now, and the total is exactly the sum of those awards. An open one is never in doubt, and a closed one's doubt follows the row above | That the board's order is the order of opening, that the doubt is about the latest closing, and that a change in the list doesn't show as new or make an officer look again |
| An open thread says who last changed the minimum | Every mutation that changes it records who, when and from what, and no other touches that record. A thread is sent it just when it's open, and was opened before that | |
| Their earlier posts stay, with a warning | No mutation changes or removes a post. A post is marked just when its writer is shut out, or would have been on the day that they wrote it. Its warnings name just the organizations that are the reason, and each goes by the first declared of the ties to that organization that mark the post | The warning's wording, and that there's only one for each organization |
| Only you declare your ties. They're never removed, and each correction is recorded | For every mutation | |
| Nobody is given a name that someone else has | For every mutation | Which spellings count as the same name, and that a free one is accepted |
| A tie's kind and note are for you and the officers | Your list has all of your ties and no others, and only an officer gets the register | That no other route gives them away |
| No change of yours lets your account back in | No mutation ends with its caller let in to a thread that they were shut out of. Correcting your own tie lifts no block for the next 20 months, though a tie that you end does run out. No mutation lets you give your own tie an end date before the last one that someone else gave it | The exact limit of three months on backdating |
| Only the secretary opens an application, and only an officer sets the minimum. Only an officer with no tie to it changes an application or an organization, or someone else's tie to that organization | For every mutation | That only the secretary manages people, and sees their email addresses |
| Nobody posts in a closed thread or changes its application, and each change to an application adds an entry to its thread | For every mutation. The entry for an edit that changes the amount has the old one and the new | What else the entry for an edit or a reopening says |

Two rules aren't proved, but are checked on every change: each person has the role and the standing of their account, and nobody is added without one. The proofs about roles and counts rest on those. When a new release starts on older data or a backup, it checks the links, and that every application has its details.

Nothing about the page is proved, including that its forms send what was typed. The proofs trust Stet's store, its sign-in and the server's clock. They don't cover a call that panics, or what can be learned from how long a reply takes. src/model.tests plays generated histories against a plain model, to catch a panic or a wrong refusal, and src/secrets.tests tries every route for leaks. Nothing about time or memory is proved, and src/flood.tests tries thousands of posts and ties.

The page uses Stet's data table, combobox, dialogs, menus, tabs and toasts. The board, a vote's ballots, your own ties and the directory are plain lists and not data tables, since they have no columns to compare. So are an applicant's other applications, which have one fixed order and have to be compact on a phone, where the data table would make each a card.

## Limits
The app can't know of a tie that nobody declares, or take back what someone has already read. It also trusts the officers.
- **An officer who is shut out of a thread can still sway it from outside.** They can lower the minimum, though the thread then says so and a vote under way keeps its own. If it lists an organization that they have no tie to, they can let someone in by striking out a tie to that, or put someone out by linking a name to it. That also decides whether the person's ballot counts. No thread notes a link or a separation.
- **The secretary controls the accounts.** They can remove members, demote or remove another secretary, or invite a second account of their own as a chair, and read and close a thread from there. A new name shows on old posts. They can give someone a name that only looks like another's, or one that they've freed by renaming its owner.
- **The officers can sway a vote.** The secretary can stop a ballot from counting by marking its voter as left or making them a secretary, even while shut out, and can add voters. An officer can cancel a vote that's going the other way, or call one with no wait and end it at the minimum. The thread shows each ballot, counted or not, and each call and cancellation.
- **Everyone can see the directory.** A name shows as soon as it's added, and its id shows when that was. So someone who is shut out can guess that it was added for the application that was opened next. Renaming an organization changes how it's shown everywhere, even on a closed application.
- **Warnings follow the organizations that are listed now.** Once their tie has run out, an officer can take the warning off their own old post by taking the organization off the application. The thread notes that edit.
- **An applicant's total is of what you may read.** It leaves out an application that you're shut out of, as by a tie to its partner, so it can be less than a colleague's. A Recommended from before there were votes has no award, and adds nothing.
- **There are no quotas,** and nothing is ever removed. About 8,000 of the largest posts make a thread too large to read or close, and thousands of ties or organizations slow the app for everyone.

The first release saved less, which limits what can be said of its data:
- **Its closings have only names,** so their warnings go by whoever has exactly those names today, and by who closed the thread. They miss a member who has been renamed since, and can mistake someone else with that name for them. Reopening the thread and closing it again makes a new record, of today's committee, and a new Recommended or Declined takes a vote.
- **Its links** count as made to the name that they led to at the upgrade, so separating one doesn't bring others along.
- **Its edits and changes of the minimum** have no record of the old number, and two people whom it gave one name keep it.

## Putting it online
Stet's pages are experimental, and `stet doc KNOWN.pages` lists their known bugs.

For a hosting service, run `stet release --verify --target x86_64-linux-gnu` and then `stet deploy docker`, which adds a Dockerfile and out/backup. Ship everything in out/, and give it these settings. `stet doc DEPLOY BACKUPS` has the rest.
- HOST=0.0.0.0 serves other machines, and PORT is 8080 by default. HOSTS lists the names that people call it by, separated by commas, such as notes.example.com or a router's nas.lan or nas.fritz.box. The server refuses any other, apart from an address or a local name such as localhost.
- STET_BEHIND_PROXY=https says that a proxy in front of it handles TLS. With no proxy, as on a local network, set it to `none`. Passwords and cookies then travel unencrypted.
- DATA is the folder that it saves in, which has to be on a disk that lasts. After the first start, set DATA_THERE=1, so that it won't start empty if that disk is missing. Back it up with `out/backup --from FOLDER --to NEW_FOLDER`, and never with cp.
- Take a backup before you upgrade. An earlier release refuses this one's data once it holds a vote, a new closing, or anything else that it can't read.
- ADMIN_EMAIL and ADMIN_PASSWORD add the first secretary. Use an address that's yours, since its mail can reset the password. If no secretary can sign in, a new address adds another.
- SMTP is the mail relay's HOST:PORT, and SMTP_LOGIN is user:password@HOST if it needs a login. MAIL_FROM is the sender's address, and SITE_URL is where a mail's links lead.
