# Steps at the Fence Line

Hail adjusters pool their field estimates, and the app shows where damage seems to jump just because a different person assessed the next field.

- **An adjuster** picks a square on a storm's map, and enters its crop and loss. A draft that's far from all of their own drafts next door gets a warning, in case it's a slip such as 7 for 70. When they make their estimates final, they see everyone else's: the storm's path in shaded squares, with a bar on each fence where the adjuster changes. Each step comes with the slope of the fields behind it, and what that leaves over.
- **A supervisor** opens storms, sees which pairs of adjusters differ consistently in one direction, and picks fields for a second look by someone else. They can void a final estimate that's wrong, which frees its square.

Hail fades toward a storm's edge, so each pattern is marked "Beyond the slope", "Slope not checked" or "May be the storm", and says which of its two adjusters the second looks point to. The slope assumes that the damage runs straight through the fence. A storm that bends at the fence can fool it, either by putting two fair adjusters beyond the slope or by hiding a real difference.

An entry that wasn't saved, because its form was left or the signal was lost, gets a notice with its storm, square, crop and loss. That storm's estimates can't be made final until the field is saved or removed, or the notice is dismissed. There are two limits:
- **A notice may not outlast a reload,** or a closed tab. The entry in a field's open form does, and is put back whole. A second look's isn't put back.
- **Nothing waits on the phone for a signal.** A save is tried for about 30 seconds. After that the field has to be entered again, from its notice.

[NOTES.md](NOTES.md) has the rules, including those that [the brief](SPEC.md) doesn't give.

## Starting it

    ADMIN_EMAIL=you@example.com ADMIN_PASSWORD=… stet run --watch

Open http://127.0.0.1:8081 and sign in. Open a storm, and invite some adjusters from People. Their invitations are printed in the terminal until you set up mail. The server starts with no settings too, but nobody can sign in until it has an admin. Any admin can demote or disable another.

    stet test --scripts    # runs the tests, which need Node 22.15 or later, Chromium and Python 3
    stet prove             # proves the claims
    stet accept            # records the stored types, after they change
    stet release           # writes a release of the server, with the page in it, to out/

## What's proved, and what's only tested

The proofs are about the server, and the numbers are those of the rules in NOTES.md. These limits apply to every row:
- **Nothing about the page, inviting or signing in is proved.** How the page draws and words what it's sent is only tested. So are the download, the spotlight, and all that becomes of an entry that isn't saved (26 to 28).
- **Most proofs say what can't happen.** That a valid change is accepted is only tested, except for reporting a field and recording a second look.
- **The proofs are about accounts, and not people.** An adjuster who has finished can tell one who hasn't, and a supervisor who still has drafts can invite a second account of their own. If one hail is opened under two names or on two dates, an adjuster can finish one and read it while reporting the other.
- **They take some things on trust.** They cover calls that don't crash, and trust Stet's library for storing rows and for who is calling. The rules about changes don't cover rows that an earlier release saved.

| Rules | Proved | Only tested, unless it says otherwise |
|-|-|-|
| Seeing estimates (1, 2) | You see your own estimates. You see another's only if it's final, and you've finished or supervise that storm. A storm's map has all that you may see, as they were saved, and neither it nor the storm's card has any others. The answer to adding, changing, removing, making final or clearing drafts never depends on what's in another's estimate | That nothing else gives a figure away through a count, an order or a refusal |
| Writing estimates (1, 3 to 7) | Nobody writes an estimate while they can see others' in that storm, in another's name, or off the map. A new report is saved as it was sent. Only you make your drafts final, and only if your request lists them as they're saved. After that, none is changed or added. Removing takes just that draft, and clearing just that adjuster's drafts in that storm. Only a supervisor with no drafts in a storm can clear drafts there, or edit it | That a changed draft is saved as it was edited |
| Roles (1, 5) | Only an admin changes a role. A supervisor who is made an adjuster becomes final in each storm that has final estimates, and so can't report there, unless they have drafts there or haven't accepted their invitation. That's the only way to become final without a field | Two rules are checked on every change instead: that the app's record of a role, which the proofs go by, changes just when the account's does, and that only a supervisor sets another's name |
| Fences (8, 9) | Two fields that you may see are compared exactly if they share a side, a crop and a storm, and have different adjusters. Each fence counts once, in a storm or over a season. Its step has each side's own square, adjuster and first estimate, and never a second look | The order of the steps, and the names and crop on them |
| Patterns (10, 11) | Two adjusters have a pattern exactly if they share three or more fences, and one is higher at four in five of them or more, and on average. That one is named as the higher. Each pair is listed once, with all of its fences. An adjuster is sent no pairs, and no count of patterns | The order of the pairs, the caution about one field, and the suggested fields |
| Slopes (9, 11, 12) | Each step's slope and left over are as rule 12 says, crossed toward its higher side. A slope comes only from final estimates on the map that you may see, and never from a draft, a voided estimate or a second look. No slope or second look changes a step or a pattern | |
| Marks (11, 13, 14) | Every pattern has the mark that rule 14 gives, and no other pair has one. It's judged on just the storms that the screen covers and you supervise. Nothing is "Beyond the slope" without three fences that have something left over | A pattern's list of left overs, with their number and average, and the counts on a storm's card |
| Who is off (11, 13, 15, 16) | A pattern counts just the second looks that rule 15 says, in the storms that the screen covers and you supervise. They point to an adjuster exactly if three or more are at that adjuster's fields, at least four in five of those go the pattern's way, and they average 5 points or more that way. A storm's screen counts each look once | That the Pairs screens count each look only once, and the averages that are shown |
| Second looks (17, 18) | Only a supervisor with no drafts in the storm picks a field, sends someone or withdraws a look, and never at their own field. Each of those changes just that field's look, and only if the estimate there is by the adjuster whom the request names. No draft is picked, and nobody is sent to their own field. Only the person who was sent records the result, which is saved as they sent it, with whether it was blind. It's never changed or lost, and leaves the first estimate alone. Only they and that storm's supervisors can read it | That the page names the adjuster whom it showed, that an adjuster can't tell that their field was picked, and the lists of second looks |
| Voiding (4, 17, 19, 20) | Only a supervisor of that storm voids an estimate, and never a draft or their own. A void takes just the estimate of the adjuster whom the request names, and leaves its square empty. No final estimate leaves the map in any other way. It's kept for good, with its recorded second look and who voided it, when and why. The map shows it and its reason to just its adjuster and that storm's supervisors. Voiding never changes who can report, or see others' estimates | The names, the time and the second look that are shown with it, and the counts of fields |
| Slips (9, 21, 22) | You're warned of exactly those of your own drafts that rule 22 calls slips, with which way, and with their neighbors in order. No warning comes from another's estimate, or goes to someone who has finished or supervises that storm. None stops a report from being saved, or changes a figure, a step, a slope, a pattern or a mark | That a draft with a warning can be changed and made final |
| Names and dates (23 to 25) | No storm is given another's name and date, a date before 2000, or one that hasn't begun anywhere on earth. Nobody is given another person's name | Which names count as the same: those that differ only in capitals, or in spaces at either end |

The page's tests read back its maps, tables and figures. src/model.tests compares the server with a plain model of the rules, through changes of role and restarts, and with three actions at once. src/marks_model.tests does so for slopes, marks and who is off, on random maps, and src/slips.tests for slips. src/access.tests plays scenes that differ only in a secret, and compares all that outsiders are sent. src/entries.tests interrupts and leaves forms in many ways, on a good signal and a bad one. Other tests hold a request open across a change of role, lose replies and crash the server. A script fills the largest map on the built server and voids all of it, takes a second look at every field of another, and fills a third with slips.

## Finding your way

- src/ is the server. Start with state.stet and state_rules.stet, which have the data and its rules, and access.stet, which says who may see what. fences.stet and patterns.stet do the comparing, readings.stet adds up second looks, slips.stet finds the drafts to warn of, and privacy.stet has only proofs. The tests are beside the code, in .tests files.
- site/ is the page, which starts in site/src/app.stet. There entries.stet follows what isn't saved, and kept_entries.stet what the phone keeps of it. share/ has the grid, the crops and exact points, which both sides use.
- package.stet limits what the server and the page can access.

The page uses Stet's look, data tables, dialogs, tabs, toasts, kept drafts, avatars and icons, and the data table's cell rules for the map's arrow keys. It leaves out these parts, which might have fitted:
- Toasts aren't used for unsaved entries, since ones that stay would cover a field's form on a phone. Nor is the list of drafts.UnsavedDrafts shown, since it gives only the parts that were changed, and no field.
- extra/zoomable takes the arrow keys, which the map needs to move between squares, and would carry the letters and numbers out of view. The map scrolls instead, and has a switch to zoom out.
- widgets/combobox isn't needed for sixteen crops or one crew, and a plain select is easier on a phone.
- widgets/tooltips would only repeat what a square's panel says, and adjusters in the field have no pointer.

## Putting it online
Stet's pages are experimental, and `stet doc KNOWN.pages` lists their known bugs.

The Pairs screen reads every storm that it covers, and begins with all seasons. That took 0.2 seconds for 200,000 fences, which is 100 of the largest maps with a new adjuster at every fence, and one pair's screen took 0.9. At 300,000 it was refused for needing too much memory, and then a season has to be given in the address, as in /pairs?season=2026. A supervisor's map comes with all of its voided estimates. With the largest map voided eight times over, and every note at its longest, that was 45 MB and took 0.2 seconds. Nothing limits how fast one signed-in person can call the server.

Once an estimate has been voided, a release from before voiding won't start on that data.

For a hosting service, run `stet release --verify --target x86_64-linux-gnu` and then `stet deploy docker`, which adds a Dockerfile and out/backup. Ship everything in out/, and give it these settings. `stet doc DEPLOY BACKUPS` has the rest.
- HOST=0.0.0.0 serves other machines, and PORT is 8080 by default. HOSTS lists the names that people call it by, separated by commas, such as notes.example.com or a router's nas.lan or nas.fritz.box. The server refuses any other, apart from an address or a local name such as localhost.
- STET_BEHIND_PROXY=https says that a proxy in front of it handles TLS. With no proxy, as on a local network, set it to `none`. Passwords and cookies then travel unencrypted.
- DATA is the folder that it saves in, which has to be on a disk that lasts. After the first start, set DATA_THERE=1, so that it won't start empty if that disk is missing. Back it up with `out/backup --from FOLDER --to NEW_FOLDER`, and never with cp.
- ADMIN_EMAIL and ADMIN_PASSWORD add an admin. Use an address that's yours, since its mail can reset the password. If no admin can sign in, a new address adds another.
- SMTP is the mail relay's HOST:PORT, and SMTP_LOGIN is user:password@HOST if it needs a login. MAIL_FROM is the sender's address, and SITE_URL is where a mail's links lead.
