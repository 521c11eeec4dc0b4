# Steps at the Fence Line

Hail adjusters pool their field estimates, and the app shows where damage seems to jump just because a different person assessed the next field.

- **An adjuster** picks a square on a storm's map, and enters its crop and loss. When they make their estimates final, they see everyone else's: the storm's path in shaded squares, with a bar on each fence where the adjuster changes.
- **A supervisor** opens storms, sees which pairs of adjusters differ consistently in one direction, and picks fields for a second look by someone else.

[NOTES.md](NOTES.md) has the rules, and the questions that [the brief](SPEC.md) left open.

## Starting it

    ADMIN_EMAIL=you@example.com ADMIN_PASSWORD=… stet run --watch

Open http://127.0.0.1:8081 and sign in. Open a storm, and invite some adjusters from People. Their invitations are printed in the terminal until you set up mail. The server starts with no settings too, but nobody can sign in until it has an admin. Any admin can demote or disable another.

    stet test --scripts    # runs the tests, which need Node 22.15 or later, Chromium and Python 3
    stet prove             # proves the claims
    stet accept            # records the stored types, after they change
    stet release           # writes a release of the server, with the page in it, to out/

## What's proved, and what's only tested

| Proved | Only tested |
|-|-|
| One function opens saved estimates. It gives an adjuster just their own, and once they're final in that storm, the others that are final. It gives nobody another's draft | That each query asks it for the right person, and that no count, order or refusal gives a figure away. That a supervisor gets every final estimate |
| No mutation lets anyone write an estimate in a storm where they can see others'. None writes in another's name, changes or adds to final estimates, makes another's drafts final, or puts a field off the map. Only a supervisor can remove another's draft, or change a storm | That what's saved is what was typed. That a demoted supervisor can't report in a storm that they could see |
| Of the fields that are given to the comparison, two are compared exactly if they share a side, a crop and a storm, and have different adjusters | That it's given the right fields, and finds each fence only once |
| A list of gaps is a pattern exactly if it has three or more, of which four in five and the average go one way. Whoever is named as higher in a pattern is higher at three or more of that pair's fences | Sorting the fences into pairs, choosing which of the two is the higher, and the suggested fields |
| No mutation lets anyone but a supervisor pick a field, or picks a draft, or sends someone to their own field. Only the person who was sent records a result, and it's never changed. The function that opens results gives an adjuster only their own | That only supervisors get pairs and picks. Whether a second look was blind |

Nothing about the page or about signing in is proved. The page's tests read back its maps, tables and figures. Other tests have people act at once, lose replies and crash the server, and a script fills the largest map on the built server. Nothing can stop an adjuster who has finished from telling one who hasn't.

## Finding your way

- src/ is the server. Start with state.stet and state_rules.stet, which have the data and its rules, and access.stet, which says who may see what. fences.stet and patterns.stet do the comparing. The tests are beside the code, in .tests files.
- site/ is the page, which starts in site/src/app.stet. share/ has the grid and the crops, which both sides use.
- package.stet limits what the server and the page can access.

The page uses Stet's look, data tables, dialogs, tabs, toasts, avatars and icons, and the data table's cell rules for the map's arrow keys. It leaves out three parts that might have fitted:
- extra/zoomable takes the arrow keys, which the map needs to move between squares, and would carry the letters and numbers out of view. The map scrolls instead, and has a switch to zoom out.
- widgets/combobox isn't needed for sixteen crops or one crew, and a plain select is easier on a phone.
- widgets/tooltips would only repeat what a square's panel says, and adjusters in the field have no pointer.

## Putting it online
Stet's pages are experimental, and `stet doc KNOWN.pages` lists their known bugs.

For a hosting service, run `stet release --verify --target x86_64-linux-gnu` and then `stet deploy docker`, which adds a Dockerfile and out/backup. Ship everything in out/, and give it these settings. `stet doc DEPLOY BACKUPS` has the rest.
- HOST=0.0.0.0 serves other machines, and PORT is 8080 by default. HOSTS lists the names that people call it by, separated by commas, such as notes.example.com or a router's nas.lan or nas.fritz.box. The server refuses any other, apart from an address or a local name such as localhost.
- STET_BEHIND_PROXY=https says that a proxy in front of it handles TLS. With no proxy, as on a local network, set it to `none`. Passwords and cookies then travel unencrypted.
- DATA is the folder that it saves in, which has to be on a disk that lasts. After the first start, set DATA_THERE=1, so that it won't start empty if that disk is missing. Back it up with `out/backup --from FOLDER --to NEW_FOLDER`, and never with cp.
- ADMIN_EMAIL and ADMIN_PASSWORD add an admin. Use an address that's yours, since its mail can reset the password. If no admin can sign in, a new address adds another.
- SMTP is the mail relay's HOST:PORT, and SMTP_LOGIN is user:password@HOST if it needs a login. MAIL_FROM is the sender's address, and SITE_URL is where a mail's links lead.
