# Stepping Out of the Room

A discussion board for a grants committee. Members declare their ties to local organizations, and the secretary opens a thread for each application. Anyone who has a tie to the applicant or a partner, or had one in the last two years, sees only the title. The board warns when too few members are left to talk, and marks earlier posts by someone who declares a tie late. Closing a thread records its outcome, and who had stepped out.

    ADMIN_EMAIL=you@example.com ADMIN_PASSWORD=a-long-password stet run

Open http://127.0.0.1:8080, sign in as that first secretary, and invite the committee under People. With no mail settings, the invitations' links are printed. `stet prove` checks the proofs, and `stet test --scripts` runs the tests, which need Node 22.15 or later, Chromium and Python 3.

NOTES.md says who may do what. In the code, start with src/conflicts.stet, which decides who is shut out, and then src/access.stet and src/rules.stet. The screens are in site/src/.

## What's proved, and what's only tested
| Rule | Proved | Only tested |
|-|-|-|
| You're shut out just when you have a tie to a listed organization that's current, or ended within two years | For every role, set of ties and date | Which date it is now, and that ties, partners and links are saved as they were entered |
| Someone who is shut out sees only the title | A thread sends them just that, and the board sends them no card. No route can read posts or a summary without that check | That no other route gives anything away, such as the partners |
| They can't post, edit or close | For every mutation | That everyone else can |
| They never count toward the minimum | The count is exactly the serving members and chair who aren't shut out, and is called too few just when it's under the minimum | That each screen gets its own application's count, and the names beside it |
| Their earlier posts stay, with a warning | No mutation changes or removes a post. The function that prepares a post for readers keeps its text and adds the warning | That a thread lists every post, and what the warning says |
| Only you declare your ties. They're never removed, and each correction is recorded | For every mutation | |
| Nothing that you do lets you back in | Correcting your own tie never lifts a block. The whole rule isn't proved, but is checked on every change | |

Nothing about the page is proved. The proofs trust Stet's store and its sign-in.

The app can't know of a tie that nobody declares, or take back what someone has already read. It also trusts the secretary, who could invite a second account of their own, and can demote or remove another secretary.

The page uses Stet's data table, combobox, dialogs, menus, tabs and toasts. The board, your own ties and the directory are plain lists and not data tables, since they have no columns to compare.

## Putting it online
Stet's pages are experimental, and `stet doc KNOWN.pages` lists their known bugs.

For a hosting service, run `stet release --verify --target x86_64-linux-gnu` and then `stet deploy docker`, which adds a Dockerfile and out/backup. Ship everything in out/, and give it these settings. `stet doc DEPLOY BACKUPS` has the rest.
- HOST=0.0.0.0 serves other machines, and PORT is 8080 by default. HOSTS lists the names that people call it by, separated by commas, such as notes.example.com or a router's nas.lan or nas.fritz.box. The server refuses any other, apart from an address or a local name such as localhost.
- STET_BEHIND_PROXY=https says that a proxy in front of it handles TLS. With no proxy, as on a local network, set it to `none`. Passwords and cookies then travel unencrypted.
- DATA is the folder that it saves in, which has to be on a disk that lasts. After the first start, set DATA_THERE=1, so that it won't start empty if that disk is missing. Back it up with `out/backup --from FOLDER --to NEW_FOLDER`, and never with cp.
- ADMIN_EMAIL and ADMIN_PASSWORD add the first secretary. Use an address that's yours, since its mail can reset the password. If no secretary can sign in, a new address adds another.
- SMTP is the mail relay's HOST:PORT, and SMTP_LOGIN is user:password@HOST if it needs a login. MAIL_FROM is the sender's address, and SITE_URL is where a mail's links lead.
