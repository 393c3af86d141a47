# Stepping Out of the Room

This is a discussion board for a grants committee, which keeps each member out of the applications that they have a tie to. Members declare their ties to local organizations. Anyone who has a tie to an applicant or its partners, or had one in the last two years, is *shut out* of that application and sees only its title. The others discuss it and vote on an award, and the board warns them when too few are left.

## Try it
Start the server from this folder, and wait for it to print `ready 8080`.

    ADMIN_EMAIL=you@example.com ADMIN_PASSWORD=a-long-password stet run

1. Open http://127.0.0.1:8080, and sign in with that address and password. You're the secretary.
2. Under **People**, press **Invite someone**. Enter `Ann` and `ann@example.com`, and press **Send invitation**. No mail is set up yet, so the server prints her link, which has `/reset#` in it.
3. Under **Applications**, press **Open a thread**. Enter the title `Weekend meals`. Type `Food Bank` as the applicant, choose **Add “Food Bank” as a new organization**, and press **Open the thread**.
4. Open Ann's link in a private window. Enter `anns-long-password`, press **Set password** and **Sign in with it**, and sign in as `ann@example.com`.
5. As Ann, open **Weekend meals**, type `Fund it.` and press **Post**.
6. Press **I have a tie**, type `Food Bank`, choose it from the list, and press **Declare**.

Ann's screen now has only the title and some words that begin "You've stepped out of the room." Yours lists her under "Stepped out", and says that too few are left to talk. Her post is still there, with a warning that she declared a tie after it was posted.

Press Ctrl-C to stop the server. It has saved all this in data/, which you can delete to start afresh.

## How a committee uses it
The secretary and the chair are the *officers*. Someone is *eligible* in a thread if they're a serving member or the chair, and aren't shut out of it.

1. The secretary invites the committee, and everyone declares their ties under **My ties**. The officers see all of them in the **Register**, and can correct a mistake there.
2. The secretary opens a thread for each application, which also lists the applicant's other ones. If an organization is listed under two names, an officer links them under **Organizations**, and a tie to either counts for both.
3. The committee talks. Every thread needs a *minimum* of three eligible people, until an officer changes that number. One with fewer gets a warning, though those who are left can still post.
4. An officer presses **Call a vote**, and gives an award and a time to wait. Those who are eligible vote yes, no or abstain. An officer then ends the vote, which closes the thread as Recommended or Declined.
5. An officer can instead close a thread as Withdrawn, or as Referred to the foundation's trustees, and can reopen any thread. If someone who took part turns out to have a tie, the closed thread says so, and says whether that puts its vote in doubt.

NOTES.md says who may do what, and has the finer rules.

## What's proved
These are the main rules that are proved of what the server saves and sends. `stet prove --list-claims` lists them all.

**Of every change that the server can make,** including one that's added later:
- Someone who is shut out can't post, vote, edit, close or reopen, and no change of theirs lets their own account back in.
- Only you declare your ties and cast your ballot. A tie is never removed, and each correction is recorded.
- Only the secretary opens an application, and only an officer sets the minimum. Only an officer who isn't shut out changes an application or runs its vote. Only one with no tie to an organization changes it, or corrects someone else's tie to it.
- No post, note or closing's record is ever changed or removed. A closed thread takes no posts or edits, and only reopening takes off its outcome and award.
- A vote never outlasts an edit or a closing.
- A new Recommended or Declined takes at least the vote's minimum of ballots from those who are eligible. More yes than no gives Recommended, with the amount that was voted on, and anything else gives Declined.

**Of today's features:**
- You're shut out just when you have a tie to the applicant or a partner, under any linked name, that's current or ended within two years. That goes for every role, and the two years are never over early in any time zone. A valid declaration applies at once.
- Someone who is shut out is sent only the title, whatever they try in that thread. They never count toward the minimum, and a thread has "too few" just when those who are eligible are under it.
- Everyone else is sent the whole thread, and can post while it's open. The board lists every application once.
- A post has a warning just when its writer is shut out, or would have been when they wrote it. The warnings name just the organizations that are the reason.
- A ballot counts just while its voter is eligible, and no vote is ended during its wait while someone eligible has yet to vote.
- A closing records who was eligible and who had stepped out. A closed thread's warnings go by one of its closings. Unless the first release saved that, they name just those who were eligible then or closed it, and who are shut out now or would have been then.
- If any of them had a counted ballot, the outcome is in doubt just when the tally without theirs is under the vote's minimum or gives the other outcome.
- A thread lists just those of its applicant's other applications that you aren't shut out of, with the exact total of their awards.
- Your list of ties has all of yours and nobody else's, and only an officer gets the register.

The proofs trust Stet's store, its sign-in and the server's clock. They don't cover a call that panics, or what can be learned from how long a reply takes. They rest on two rules that are checked on every change, but not proved: each person has the role and the standing of their account, and nobody is added without one. Data from a backup or an earlier release is only checked for its links, and for each application's details being there.

## What's only tested
- **The page is only tested,** including its wording, its forms, the register's search and what Enter chooses. Pictures show that typed text keeps to its own space, in Chromium alone.
- **Other secrets are only tested,** such as a tie's kind and note, an email address, or an application's partners leaking by another route. So is the rule that only the secretary manages people.
- **That a valid request is accepted** is mostly only tested, by playing generated histories against a plain model.
- **Some details of ties and names are only tested.** They are the three months that you can backdate your own tie, one warning for each organization, which spellings count as one name, and which names go along after several separations.
- **So are some details of votes and closings.** A ballot can't land on a later vote, an officer who has missed something is asked to look again, and a closed thread goes by its latest closing. The warnings on the first release's closings are only tested too.
- **So is the rest of what you're told,** such as refusals, most details of a thread's notes, the order of lists and what's new to you. Speed and memory are tried on thousands of posts and ties.

## Limits
The app can't know of a tie that nobody declares, or take back what someone has already read. It also trusts the officers, who can change the ties, links, roles and minimum that the proofs go by.
- **An officer who is shut out of a thread can still sway it from outside.** They can lower the minimum, though the thread then says so and a vote under way keeps its own. If it lists an organization that they have no tie to, they can let someone in by striking out a tie to that, or put someone out by linking a name to it. That also decides whether the person's ballot counts. No thread notes a link or a separation.
- **The secretary controls the accounts.** They can remove members, demote or remove another secretary, or invite a second account of their own as a chair, and read and close a thread from there. A new name shows on old posts. They can give someone a name that only looks like another's, or one that they've freed by renaming its owner.
- **Ties belong to an account.** Someone who is invited again under a new address starts with no ties, and the ties that they declare there don't mark the old account's posts or ballots.
- **The officers can sway a vote.** The secretary can stop a ballot from counting by marking its voter as left or making them a secretary, even while shut out, and can add voters. An officer can cancel a vote that's going the other way, or call one with no wait and end it at the minimum. By lowering the minimum to 1 first, a chair can make an award alone. The thread shows each ballot, counted or not, and each call and cancellation.
- **Everyone can see the directory.** A name shows as soon as it's added, and its id shows when that was. So someone who is shut out can guess that it was added for the application that was opened next. Renaming an organization changes how it's shown everywhere, even on a closed application.
- **Warnings follow the organizations that are listed now.** Once their tie has run out, an officer can take the warning off their own old post by taking the organization off the application. The thread notes that edit. Separating a name or striking out a tie can also lift a warning or a doubt, and no thread notes that.
- **An applicant's total is of what you may read.** It leaves out an application that you're shut out of, as by a tie to its partner, so it can be less than a colleague's. A Recommended from before there were votes has no award, and adds nothing.
- **In a toast, a question or a refusal,** a name with piled accents can cover the rest of that message.
- **There are no quotas,** and nothing is ever removed. About 6,500 of the largest posts make a thread too large to read or close, and thousands of ties or organizations slow the app for everyone.

The first release, whose layout is in saved/0001, saved less. That limits what can be said of its data:
- **Its closings have only names,** so their warnings go by whoever has exactly those names today, and by who closed the thread. They miss a member who has been renamed since, and can mistake someone else with that name for them. Reopening the thread and closing it again makes a new record, of today's committee, and a new Recommended or Declined takes a vote.
- **Its links** count as made to the name that they led to at the upgrade, so separating one doesn't bring others along.
- **Its edits and changes of the minimum** have no record of the old number, and two people whom it gave one name keep it.

## Putting it online
Stet's pages are experimental, and `stet doc KNOWN.pages` lists their known bugs.

For a hosting service, run `stet release --verify --target x86_64-linux-gnu` and then `stet deploy docker`, which adds a Dockerfile and out/backup. Ship everything in out/, and give it these settings. `stet doc DEPLOY BACKUPS` has the rest.
- HOST=0.0.0.0 serves other machines, and PORT is 8080 by default. HOSTS lists the names that people call it by, separated by commas, such as notes.example.com or a router's nas.lan or nas.fritz.box. The server refuses any other, apart from an address or a local name such as localhost.
- STET_BEHIND_PROXY=https says that a proxy in front of it handles TLS. With no proxy, as on a local network, set it to `none`. Passwords and cookies then travel unencrypted.
- DATA is the folder that it saves in, which has to be on a disk that lasts. After the first start, set DATA_THERE=1, so that it won't start empty if that disk is missing. Back it up with `out/backup --from FOLDER --to NEW_FOLDER`, and never with cp.
- Take a backup before you upgrade. An earlier release refuses this one's data once it holds a vote, a new closing, or anything else that it can't read.
- ADMIN_EMAIL and ADMIN_PASSWORD add the first secretary. Use an address that's yours, since its mail can reset the password. If no secretary can sign in, a new address adds another.
- SMTP is the mail relay's HOST:PORT, and SMTP_LOGIN is user:password@HOST if it needs a login. MAIL_FROM is the sender's address, and SITE_URL is where a mail's links lead.

## Working on the code
`stet prove` checks the proofs. `stet test --scripts` runs the tests, which need Node 22.15 or later, Chromium and Python 3. Start with src/conflicts.stet, which decides who is shut out. AGENTS.md has a map of the rest.

The page uses Stet's data table, combobox, dialogs, menus, tabs and toasts. It leaves out MultiSelect, whose Enter always takes the first option. The board, ballots, your own ties and the directory are plain lists, since they have no columns to compare. So is a track record, which has one fixed order and has to be compact on a phone.
