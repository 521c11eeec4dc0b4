# Steps at the Fence Line

Hail adjusters pool their field estimates, and the app shows where damage seems to jump just because a different person assessed the next field.

- **An adjuster** picks a square on a storm's map, and enters its crop and loss. A draft that's far from all of their own drafts next door gets a warning, in case it's a slip such as 7 for 70. When they make their estimates final, they see everyone else's: the storm's path in shaded squares, with a bar on each fence where the adjuster changes. Each step comes with the slope of the fields behind it, and what that leaves over.
- **A supervisor** opens storms, sees which pairs of adjusters differ consistently in one direction, and picks fields for a second look by someone else. They can void a final estimate that's wrong, which frees its square.

Hail fades toward a storm's edge, so each pattern is marked "Beyond the slope", "Slope not checked" or "May be the storm", and says which of its two adjusters the second looks point to. The slope assumes that the damage runs straight through the fence. A storm that bends at the fence can fool it, either by putting two fair adjusters beyond the slope or by hiding a real difference.

[NOTES.md](NOTES.md) has the rules, including those that [the brief](SPEC.md) doesn't give.

## Starting it

    ADMIN_EMAIL=you@example.com ADMIN_PASSWORD=… stet run --watch

Open http://127.0.0.1:8081 and sign in. Open a storm, and invite some adjusters from People. Their invitations are printed in the terminal until you set up mail. The server starts with no settings too, but nobody can sign in until it has an admin. Any admin can demote or disable another.

    stet test --scripts    # runs the tests, which need Node 22.15 or later, Chromium and Python 3
    stet prove             # proves the claims
    stet accept            # records the stored types, after they change
    stet release           # writes a release of the server, with the page in it, to out/

## What's proved, and what's only tested

The numbers are those of the rules in NOTES.md.

| Rules | Proved | Where the proof stops |
|-|-|-|
| Seeing estimates (1, 2) | One function opens the estimates on a map. It gives each person their own, and gives others' final ones exactly to those who have finished or supervise that storm, just as they were saved. A storm's map has all of those and no others, and its card has no others. No answer or refusal to adding, changing, removing, making final or clearing depends on what's in another's estimate | That no query gives a figure away through a count, an order or a refusal is only tested. So is the same of the other mutations |
| Writing estimates (1, 3 to 7) | No mutation lets anyone write an estimate in a storm where they can see others'. None writes in another's name, changes or adds to final estimates, makes another's drafts final, or puts a field off the map. Only a supervisor who has no drafts in a storm can change it, or remove another's draft there. A removal takes just that draft, and a clearing just that adjuster's drafts in that storm. A valid report is accepted, and saved as it was sent. Drafts become final only if the request lists them as they're saved | That a valid change, removal, clearing or making final is accepted is only tested, as is what a change saves. So is that the page lists the drafts that it shows, and holds back while one is unsaved |
| Roles (1, 5) | One function changes roles, and only an admin changes a saved rank. Any change that lowers a supervisor's rank to an adjuster's leaves them final in each storm that has final estimates, unless they have drafts there or haven't accepted their invitation. Nobody else becomes final without a field, and making an adjuster an adjuster makes them final nowhere | That the saved rank changes just when the account's role does is checked on every change, and isn't proved. Nor is the rule that only a supervisor sets another's name, which is checked in the same way |
| Fences (8, 9, 15) | Two fields are compared exactly if the person may see both, they share a side, a crop and a storm, and they have different adjusters. Each fence counts once, in one storm or over a season. Its sides have the saved first estimates, so never a second look. Each fence is sent as one step, with each side's own square, adjuster and loss | The order of the steps, and the names and crop on them, are only tested |
| Patterns (10, 11) | One adjuster is named as higher in a pattern exactly if the two share three or more fences, and that one is higher at four in five and on average. Each pair is listed once, with all of its fences. Only the queries for a storm and for the Pairs screens work out pairs, and they give an adjuster none, nor a count of patterns | The order of the pairs, the caution about one field and the suggested fields are only tested |
| Slopes (22 to 25) | A fence's slope is as rule 25 says, from just the final estimates in line with it on that storm's map, which the person may see. So it never comes from a draft, a voided estimate or a second look. It's sent with its step, crossed toward the higher side, with the rest of the step as left over. The two rows above still hold, so no slope or second look changes a step or a pattern | How the page writes them is only tested |
| Marks (24, 26, 27) | Every pattern has the mark that rule 27 gives, and no other pair has one. It's judged on the fences of just the storms that the screen covers and the viewer supervises. Nothing is beyond the slope without three fences that have something left over. Each gap is sent with the left over of a fence that has that gap | The page works out the number of fences checked and their average, which is only tested. So are the chart, and the counts on a storm's card |
| Who is off (24, 26, 28, 29) | A pattern counts each recorded second look at its adjusters' estimates on the map, once, in just the storms that the screen covers and the viewer supervises. It leaves out exactly those that found another crop or that the other of the two took. They point to an adjuster exactly if the amounts are firm in the pattern's direction, and so never on fewer than three that go that way | The averages that are shown, and the page's sentences, are only tested |
| Second looks (12 to 15) | No mutation lets anyone but a supervisor with no drafts in that storm pick a field, or picks a draft, or sends someone to their own field. Nor can a supervisor pick their own field, send anyone there or withdraw its look. Picking, sending and withdrawing do just that, to just that field. Only the person who was sent records a result, and they can. It's saved as it was sent, with whether it was blind. It's never changed or lost, and leaves the first estimate alone. The two functions that open results give each only to its inspector and to those who supervise that storm | That an adjuster can't tell that their field was picked is only tested. So are the lists of second looks, and that a valid pick is accepted |
| Voiding (4, 16 to 18) | No mutation lets anyone but a supervisor of that storm void an estimate, or voids a draft or their own. A final estimate only leaves the map by being kept as it was, with its recorded second look, who voided it and when, and none of that is ever changed or removed. Nothing is left on its square to compare. A void takes the estimate of the adjuster whom the request names, saves its reason, and leaves the other squares alone. It changes for nobody whether they can report, or see others' estimates. A map is sent with a voided estimate and its reason exactly if the person made it or supervises that storm | That a valid void is accepted is only tested, and so is that the page names the adjuster whom it shows. So are the names, the time and the second look that are shown with a voided estimate, and the counts of fields |
| Slips (30 to 33) | A map is sent with a warning for exactly those of the person's own drafts that rule 31 calls slips, with which way, and with all of their neighbors and no others. Both lists are in order. So no warning comes from another's estimate, or goes to someone who has finished or supervises that storm. Only the map's query works them out, and it saves nothing. The rows above still hold, so a valid report is saved as it was sent, and no warning changes a step, a slope, a pattern or a mark | That a draft with a warning can be changed and made final is only tested. So are the sign, the row, the panel and the question |
| Names and dates (19 to 21) | No change gives a storm another's name and date, or a date before 2000 or still to come, or gives a person another's name | That other names and dates are accepted is only tested. So is that two names are the same if they differ only in capitals or in spaces at either end |

The proofs are about calls that return, and take the word of Stet's library for its store and for who is calling. The rules about changes don't cover rows that an earlier release saved. Nothing about the page or about signing in is proved.

The page's tests read back its maps, tables and figures. src/model.tests compares the server with a plain model of the rules, through changes of role and restarts, and with three actions at once. src/marks_model.tests does so for slopes, marks and who is off, on random maps, and src/slips.tests for slips. src/access.tests plays scenes that differ only in a secret, and compares all that outsiders are sent. Other tests hold a request open across a change of role, lose replies and crash the server, and a script fills the largest map on the built server, voids all of it, takes a second look at every field of another, and fills a third with slips. Nothing can stop an adjuster who has finished from telling one who hasn't. One hail that's opened under two names, or on two dates, isn't caught either, and an adjuster could finish one and read it while reporting the other.

## Finding your way

- src/ is the server. Start with state.stet and state_rules.stet, which have the data and its rules, and access.stet, which says who may see what. fences.stet and patterns.stet do the comparing, readings.stet adds up second looks, slips.stet finds the drafts to warn of, and privacy.stet has only proofs. The tests are beside the code, in .tests files.
- site/ is the page, which starts in site/src/app.stet. share/ has the grid, the crops and exact points, which both sides use.
- package.stet limits what the server and the page can access.

The page uses Stet's look, data tables, dialogs, tabs, toasts, avatars and icons, and the data table's cell rules for the map's arrow keys. It leaves out three parts that might have fitted:
- extra/zoomable takes the arrow keys, which the map needs to move between squares, and would carry the letters and numbers out of view. The map scrolls instead, and has a switch to zoom out.
- widgets/combobox isn't needed for sixteen crops or one crew, and a plain select is easier on a phone.
- widgets/tooltips would only repeat what a square's panel says, and adjusters in the field have no pointer.

## Putting it online
Stet's pages are experimental, and `stet doc KNOWN.pages` lists their known bugs.

The Pairs screen reads every storm that it covers, and begins with all seasons. That took 0.2 seconds for 200,000 fences, which is 100 of the largest maps with a new adjuster at every fence, and one pair's screen took 0.9. At 300,000 it was refused for needing too much memory, and then a season has to be given in the address, as in /pairs?season=2026. A supervisor's map comes with all of its voided estimates. With the largest map voided eight times over, and every note at its longest, that was 45 MB and took 0.2 seconds. Nothing limits how fast one signed-in person can call the server.

Once an estimate has been voided, a release from before voiding won't start on that data.

For a hosting service, run `stet release --verify --target x86_64-linux-gnu` and then `stet deploy docker`, which adds a Dockerfile and out/backup. Ship everything in out/, and give it these settings. `stet doc DEPLOY BACKUPS` has the rest.
- HOST=0.0.0.0 serves other machines, and PORT is 8080 by default. HOSTS lists the names that people call it by, separated by commas, such as notes.example.com or a router's nas.lan or nas.fritz.box. The server refuses any other, apart from an address or a local name such as localhost.
- STET_BEHIND_PROXY=https says that a proxy in front of it handles TLS. With no proxy, as on a local network, set it to `none`. Passwords and cookies then travel unencrypted.
- DATA is the folder that it saves in, which has to be on a disk that lasts. After the first start, set DATA_THERE=1, so that it won't start empty if that disk is missing. Back it up with `out/backup --from FOLDER --to NEW_FOLDER`, and never with cp.
- ADMIN_EMAIL and ADMIN_PASSWORD add an admin. Use an address that's yours, since its mail can reset the password. If no admin can sign in, a new address adds another.
- SMTP is the mail relay's HOST:PORT, and SMTP_LOGIN is user:password@HOST if it needs a login. MAIL_FROM is the sender's address, and SITE_URL is where a mail's links lead.
