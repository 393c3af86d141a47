# Stepping Out of the Room

A discussion board for a grants committee. Members declare their ties to local organizations, and the secretary opens a thread for each application. Anyone who has a tie to the applicant or a partner, or had one in the last two years, sees only the title. The board warns when too few members are left to talk, and marks earlier posts by someone who declares a tie late. The committee votes on an award in the thread, and only the ballots of those who are eligible count. Closing a thread records its outcome, any ballots and who had stepped out. The thread warns if someone who took part turns out to have a tie, and says if that puts the vote in doubt. Each thread also lists its applicant's other applications, with the total of their awards.

    ADMIN_EMAIL=you@example.com ADMIN_PASSWORD=a-long-password stet run

Open http://127.0.0.1:8080, sign in as that first secretary, and invite the committee under People. With no mail settings, the invitations' links are printed. `stet prove` checks the proofs, and `stet test --scripts` runs the tests, which need Node 22.15 or later, Chromium and Python 3.

NOTES.md says who may do what. In the code, start with src/conflicts.stet, which decides who is shut out, and then src/access.stet and src/rules.stet. A vote is run by src/votes.stet, counted in src/ballots.stet and ended in src/outcomes.stet. An applicant's other applications come from src/track_record.stet. The screens are in site/src/.

## What's proved, and what's only tested
The proofs are about what the server saves and sends, apart from one about matching a typed name. A rule marked **(always)** is proved of every change that the server can make, so a feature that's added later has to keep it too. The others are proved of today's features.

The *officers* are the chair and the secretary. Someone is *eligible* in a thread if they're a serving member or the chair, and aren't shut out of it. "No tie" means none that still shuts them out.

### Proved
**Ties**
- You're shut out just when you have a tie to the applicant or a partner, under any of its linked names, that's current or ended within two years. That goes for every role, and the two years are never over early in any time zone.
- A valid declaration is accepted, is saved as you entered it, and applies at once.
- Only you declare your ties. They're never removed, and each correction is recorded. **(always)**
- No change that you make lets your own account back into a thread. You can't give your tie an end date before the last one that an officer gave it. **(always)**
- Correcting your own tie lifts no block for the next 20 months, though a tie that you end does run out. The exact limit of three months on backdating is only tested.
- Your list has all of your ties and nobody else's, and only an officer gets the register of everyone's.
- The register is sent every tie, with the name that it was declared under and each name that's linked to that now. Searching by those names, and which is shown as the main one, are only tested.

**Someone who is shut out**
- The board and the thread send them only the title. Whatever they try to do in that thread, the answer tells them no more.
- No request can read a post, a summary, an amount or a vote without first checking for a tie.
- They can't post, vote, edit, close or reopen. **(always)**
- They never count toward the minimum. A thread counts just those who are eligible, and has "too few" just when they're under the minimum. It names each serving member once, as in the room or stepped out.

**Threads**
- The board lists every application once, with its own details and award. An open one has the right counts of members, posts and posts with a warning.
- Anyone who isn't shut out is sent the whole thread, and can post while it's open. A post is saved as it was written.
- No post, note or closing's record is ever changed or removed. **(always)**
- A post has a warning just when its writer is shut out, or would have been on the day that they wrote it. The warnings name just the organizations that are the reason, and each goes by the first tie that was declared, of those that mark the post. That there's only one for each organization is only tested.
- A secretary can always open a valid application. Opening or editing one saves its applicant and every partner.
- Each change to an application is noted in its thread. Nobody posts in a closed thread, or edits its application. **(always)**
- The note of a new amount has the old one too.
- The latest change of the minimum is on record, with who made it, when and from what. **(always)** An open thread shows it just if it came after the thread was opened.

**Votes**
- An officer with no tie can call a vote just when the thread is open, has enough eligible members and has no vote under way. If an amount was requested, the award can't be more. Such an officer can always cancel it.
- Nobody else calls, ends or cancels a vote, and the thread notes each of those. **(always)**
- A vote starts with no ballots, and with the minimum that's in force. Its amount, wait and minimum never change, and it never outlasts an edit or a closing. **(always)** A save that changes nothing leaves it alone.
- Only you cast or change your ballot, and only while you're eligible and the vote is under way. **(always)** It's then accepted, and saved as you chose. That a ballot meant for an earlier vote can't land on a later one is only tested.
- Readers are sent each ballot once, the tally, who has yet to vote and the end of the wait. A ballot counts just while its voter is eligible, and otherwise has a true reason. A card has the vote's amount, and awaits you just when you're eligible and haven't voted.
- A new Recommended or Declined takes at least the vote's minimum of ballots, from those who are eligible at that moment. More yes than no gives Recommended, with the amount that was voted on. Anything else gives Declined, with no award. **(always)**
- No vote is ended during its wait while someone eligible has yet to vote.
- An ended or canceled vote's record has each ballot as it stood, the tally and the amount.

**Closed threads**
- A closing records who was eligible, who had stepped out, who closed it and the minimum.
- The outcome and the award never change, except that reopening takes off both. **(always)**
- The thread names just those who were eligible at the closing, or who closed it, and who are shut out now or would have been then. It and its card say "too few" just when the other eligible members are under that closing's minimum.
- If any of those named had a counted ballot, there's a second tally without theirs. The outcome is in doubt just when that tally is under the vote's minimum, or gives the other outcome.

**An applicant's other applications**
- A thread lists just the others that have the same applicant, under any linked name, and that the reader isn't shut out of. Each is listed once. Someone who is shut out of the thread gets no list.
- Each line has that application's title, opening time, amount, outcome, award and doubt as they stand now.
- The total is exactly the sum of the awards that are listed.

**Officers, organizations and names**
- Only the secretary opens an application, and only an officer sets the minimum. Only an officer with no tie to it changes an application or an organization, or corrects someone else's tie to that organization. **(always)**
- Linking moves all of one organization's names, and no others. Separating moves just one name, and those that are on record as having come with it. Keeping that record right through later separations is only tested.
- Linking a main name and at once separating it leaves everyone shut out of just what they were before.
- Links never form a chain or a circle, and nobody is given a name that someone else has. **(always)**
- Typed text is only matched to an organization's name that counts as the same, and always is if there's just one. Of several, it's only matched to one that's spelled as typed. That the forms go by this match is only tested.

These rules go by the ties, links, roles and minimum that are saved. The officers can change those, even while they're shut out, and so can sway a thread or a vote without breaking a rule. See Limits.

### Only tested
- **The whole page,** including its wording, the board's tabs, and that its forms send what was typed. Generated scenes check that Enter chooses only the organization that was typed, that a vote is called on the amount that its form opened with or was given, and that Reopen asks first and never undoes a newer closing.
- **That typed text keeps to its own space, and ordinary text shows whole.** test/typed_text.sh compares pictures of each screen, in Chromium alone and with whatever fonts are installed. In a toast, a question or a refusal, a name is only kept inside that message.
- **That a valid request is accepted,** wherever a rule above doesn't say so. That covers editing, closing, reopening, ending a vote, correcting a tie, linking, separating, naming and setting the minimum.
- **That nothing leaks some other way,** such as an application's partners, a tie's kind and note, or an email address. src/secrets.tests and src/access.tests try for that.
- **That only the secretary manages people.**
- **That a closed thread's warnings and doubt go by its latest closing.** It's proved that they go by one of its closings. For a closing that the first release saved, who is named and "too few" are only tested too.
- **That an officer who has missed something is asked to look again,** and the count of what's new to you. A change in an applicant's other applications affects neither.
- **That lists are in order of time,** as with posts, the board and an applicant's other applications.
- **Which spellings count as the same name,** for people and for organizations.
- **What else the app tells you:** refusals, the other details of a thread's notes, whether "My ties" and the register show a tie as blocking, and the application form's preview of who would step out.
- **Speed and memory.** src/flood.tests tries thousands of posts and ties.

Two rules aren't proved, but are checked on every change: each person has the role and the standing of their account, and nobody is added without one. The proofs about roles and counts rest on those. When a new release starts on older data or a backup, it checks the links, and that every application has its details.

The proofs trust Stet's store, its sign-in and the server's clock. They don't cover a call that panics, or what can be learned from how long a reply takes. src/model.tests plays generated histories against a plain model, to catch a panic or a wrong refusal.

The page uses Stet's data table, combobox, dialogs, menus, tabs and toasts. The organization picker puts its own field and chips on the combobox's list, since in MultiSelect, Enter always takes the first option. The board, a vote's ballots, your own ties and the directory are plain lists and not data tables, since they have no columns to compare. So are an applicant's other applications, which have one fixed order and have to be compact on a phone, where the data table would make each a card.

## Limits
The app can't know of a tie that nobody declares, or take back what someone has already read. It also trusts the officers.
- **An officer who is shut out of a thread can still sway it from outside.** They can lower the minimum, though the thread then says so and a vote under way keeps its own. If it lists an organization that they have no tie to, they can let someone in by striking out a tie to that, or put someone out by linking a name to it. That also decides whether the person's ballot counts. No thread notes a link or a separation.
- **The secretary controls the accounts.** They can remove members, demote or remove another secretary, or invite a second account of their own as a chair, and read and close a thread from there. A new name shows on old posts. They can give someone a name that only looks like another's, or one that they've freed by renaming its owner.
- **Ties belong to an account.** Someone who is invited again under a new address starts with no ties, and the ties that they declare there don't mark the old account's posts or ballots.
- **The officers can sway a vote.** The secretary can stop a ballot from counting by marking its voter as left or making them a secretary, even while shut out, and can add voters. An officer can cancel a vote that's going the other way, or call one with no wait and end it at the minimum. By lowering the minimum to 1 first, a chair can make an award alone. The thread shows each ballot, counted or not, and each call and cancellation.
- **Everyone can see the directory.** A name shows as soon as it's added, and its id shows when that was. So someone who is shut out can guess that it was added for the application that was opened next. Renaming an organization changes how it's shown everywhere, even on a closed application.
- **Warnings follow the organizations that are listed now.** Once their tie has run out, an officer can take the warning off their own old post by taking the organization off the application. The thread notes that edit. Separating a name or striking out a tie can also lift a warning or a doubt, and no thread notes that.
- **An applicant's total is of what you may read.** It leaves out an application that you're shut out of, as by a tie to its partner, so it can be less than a colleague's. A Recommended from before there were votes has no award, and adds nothing.
- **There are no quotas,** and nothing is ever removed. About 6,500 of the largest posts make a thread too large to read or close, and thousands of ties or organizations slow the app for everyone.

The first release saved less, which limits what can be said of its data:
- **Its closings have only names,** so their warnings go by whoever has exactly those names today, and by who closed the thread. They miss a member who has been renamed since, and can mistake someone else with that name for them. Reopening the thread and closing it again makes a new record, of today's committee, and a new Recommended or Declined takes a vote.
- **Its links** count as made to the name that they led to at the upgrade, so separating one doesn't bring others along.
- **Its edits and changes of the minimum** have no record of the old number, and two people whom it gave one name keep it.

## Putting it online
Stet's pages are experimental, and `stet doc KNOWN.pages` lists their known bugs.

For a hosting service, run `stet release --verify --target x86_64-linux-gnu` and then `stet deploy docker`, which adds a Dockerfile and out/backup. Ship everything in out/, and give it these settings. `stet doc DEPLOY BACKUPS` has the rest.
- HOST=0.0.0.0 serves other machines, and PORT is 8080 by default. HOSTS lists the names that people call it by, separated by commas, such as notes.example.com or a router's nas.lan or nas.fritz.box. The server refuses any other, apart from an address or a local name such as localhost.
- STET_BEHIND_PROXY=https says that a proxy in front of it handles TLS. With no proxy, as on a local network, set it to `none`. Passwords and cookies then travel unencrypted.
- DATA is the folder that it saves in, which has to be on a disk that lasts. After the first start, set DATA_THERE=1, so that it won't start empty if that disk is missing. Back it up with `out/backup --from FOLDER --to NEW_FOLDER`, and never with cp.
- Take a backup before you upgrade. An earlier release refuses this one's data once it holds a vote, a new closing, or anything else that it can't read.
- ADMIN_EMAIL and ADMIN_PASSWORD add the first secretary. Use an address that's yours, since its mail can reset the password. If no secretary can sign in, a new address adds another.
- SMTP is the mail relay's HOST:PORT, and SMTP_LOGIN is user:password@HOST if it needs a login. MAIL_FROM is the sender's address, and SITE_URL is where a mail's links lead.
