# Steps at the Fence Line

After a prairie hailstorm, adjusters estimate how much of each crop was lost. Neighboring fields tend to suffer alike, so a jump in the figure at a fence may only mean that a different person assessed the next field. This web app lets a crew pool its estimates, and shows where that seems to be happening.

- **An adjuster** picks a square on a storm's map, and enters its crop and loss as a draft. A draft that's far from all of their own drafts next door gets a warning, in case it's a slip such as 7 for 70. Once they make their estimates final, they see everyone else's, with a bar on each fence where the adjuster changes. The difference in loss across that fence is called a step.
- **A supervisor** opens storms, and sees which pairs of adjusters differ consistently in one direction, which is called a pattern. They can pick fields for a second look by someone else, and the pattern then says which of the two those point to. They can also void a final estimate that's wrong, which frees its square.

[SPEC.md](SPEC.md) is the owner's brief, and [NOTES.md](NOTES.md) has the rules in full.

## From an empty server to a first pattern

Run this in the project's folder. It starts a server that saves its data in data/, and adds an admin, who is a supervisor too.

    ADMIN_EMAIL=you@example.com ADMIN_PASSWORD=hail-on-the-prairie stet run

1. Open http://127.0.0.1:8080, and sign in with that address and password.
2. Press **New storm**, name it Rosetown, and press **Open storm**.
3. Go to **People**, and invite Ann at ann@example.com and Bo at bo@example.com. No mail is set up, so the server prints each invitation in the terminal.
4. Open the link in Ann's invitation, and set a password of eight characters or more. Press **Sign in with it**, which signs you out, and then sign in as ann@example.com.
5. Open Rosetown. Choose the square A1, enter a loss of 40, and press **Save draft**. Do the same at A2 and A3. Then press **Make my estimates final**, and **Make final**.
6. Repeat steps 4 and 5 as Bo, with a loss of 55 at B1, B2 and B3. Ann's figures are hidden from him until his own are final.
7. Sign out, sign in as you@example.com, and open Rosetown.

The map now has a step of 15 on each of three fences, and beside it you'll read "Bo reads higher than Ann". That pattern is marked "Slope not checked", because neither of them has a field further back from the fence. To have someone check one of the fields, choose its square and press **Pick for a second look**.

## Two limits to know

**A slope can be fooled.** Hail fades toward a storm's edge, so each step is set against the slope of the fields behind it, and each pattern is marked "Beyond the slope", "Slope not checked" or "May be the storm". The slope assumes that the damage runs straight through the fence. A storm that bends at the fence can put two fair adjusters beyond the slope, or hide a real difference.

**An entry that isn't saved can still be lost.** If a field's form is left or the signal drops, the entry gets a notice, and that storm's estimates can't be made final until the field is saved or removed, or the notice is dismissed. That promise has two limits:
- A notice may not outlast a reload or a closed tab. The entry in a field's open form does, and is put back whole, but a second look's isn't.
- Nothing waits on the phone for a signal. A save is tried for about 30 seconds, and after that the field has to be entered again from its notice.

## What's proved, and what's only tested

The proofs are about the server. Nothing about the page, inviting or signing in is proved, so how the page draws and words what it's sent is only tested. So are the download, the spotlight, and all that becomes of an entry that isn't saved (rules 26 to 28 in NOTES.md).

Most proofs say what can't happen. That a valid change is accepted is only tested, except for reporting a field and recording a second look. The proofs cover calls that don't crash, and they trust Stet's library to store rows and to say who is calling. Those about changes don't cover rows that an earlier release saved.

They're also about accounts, and not people. An adjuster who has finished can tell one who hasn't, and a supervisor who still has drafts can invite a second account of their own. If one hail is opened under two names or on two dates, an adjuster can finish one and read it while reporting the other.

### Seeing estimates (rules 1 and 2)
These are proved:
- You see your own estimates. You see another's only if it's final, and you've finished or supervise that storm.
- A storm's map has all the estimates that you may see, as they were saved, and neither it nor the storm's card has any others.
- The answer to adding, changing, removing, making final or clearing drafts never depends on what's in another's estimate.

It's only tested that nothing else gives a figure away through a count, an order or a refusal.

### Writing estimates (rules 1 and 3 to 7)
These are proved:
- Nobody writes an estimate while they can see others' in that storm, in another's name, or off the map. A new report is saved as it was sent.
- Only you make your drafts final, and only if your request lists them as they're saved. After that, none is changed or added.
- Removing takes just that draft, and clearing takes just that adjuster's drafts in that storm.
- Only a supervisor with no drafts in a storm can edit it, or clear drafts there.

It's only tested that a changed draft is saved as it was edited.

### Roles (rules 1 and 5)
These are proved:
- Only an admin changes a role.
- A supervisor who is made an adjuster becomes final in each storm that has final estimates, unless they have drafts there or haven't accepted their invitation. So they can't report there. That's the only way to become final without a field.

Two rules are checked on every change instead. The app's record of a role, which the proofs go by, changes just when the account's does. And only a supervisor sets another's name.

### Fences and slopes (rules 8, 9, 11 and 12)
These are proved:
- Two fields that you may see are compared exactly if they share a side, a crop and a storm, and have different adjusters. Each fence counts once, in a storm or over a season.
- A step has each side's own square, adjuster and first estimate, and never a second look.
- Each step's slope and left over are as rule 12 says, crossed toward its higher side.
- A slope comes only from final estimates on the map that you may see, and never from a draft, a voided estimate or a second look. No slope or second look changes a step or a pattern.

The order of the steps is only tested, and so are the names and the crop on them.

### Patterns and their marks (rules 10, 11, 13 and 14)
These are proved:
- Two adjusters have a pattern exactly if they share three or more fences, and one is higher at four in five of them or more, and on average. That one is named as the higher.
- Each pair is listed once, with all of its fences. An adjuster is sent no pairs, and no count of patterns.
- Every pattern has the mark that rule 14 gives, and no other pair has one. It's judged on just the storms that the screen covers and you supervise.
- Nothing is "Beyond the slope" without three fences that have something left over.

The order of the pairs, the caution about one field, the suggested fields and the counts on a storm's card are only tested. So is a pattern's list of left overs, with their number and average.

### Which adjuster is off (rules 11, 13, 15 and 16)
These are proved:
- A pattern counts just the second looks that rule 15 says, in the storms that the screen covers and you supervise. A storm's screen counts each look once.
- They point to an adjuster exactly if three or more are at that adjuster's fields, at least four in five of those go the pattern's way, and they average 5 points or more that way.

It's only tested that the Pairs screens count each look once, and that the averages shown are right.

### Second looks (rules 17 and 18)
These are proved:
- Only a supervisor with no drafts in the storm picks a field, sends someone or withdraws a look, and never at their own field. Each of those changes just that field's look, and only if the estimate there is by the adjuster whom the request names.
- No draft is picked, and nobody is sent to their own field.
- Only the person who was sent records the result, which is saved as they sent it, with whether it was blind. It's never changed or lost, and it leaves the first estimate alone. Only they and that storm's supervisors can read it.

It's only tested that the page names the adjuster whom it showed, that an adjuster can't tell that their field was picked, and that the lists of second looks are right.

### Voiding (rules 4, 17, 19 and 20)
These are proved:
- Only a supervisor of that storm voids an estimate, and never a draft or their own.
- A void takes just the estimate of the adjuster whom the request names, and leaves its square empty. No final estimate leaves the map in any other way.
- A voided estimate is kept for good, with its recorded second look and who voided it, when and why. The map shows it and its reason to just its adjuster and that storm's supervisors.
- Voiding never changes who can report, or who can see others' estimates.

The names, the time and the second look that are shown with it are only tested, and so are the counts of fields.

### Slips (rules 9, 21 and 22)
These are proved:
- You're warned of exactly those of your own drafts that rule 22 calls slips, with which way, and with their neighbors in order.
- No warning comes from another's estimate, or goes to someone who has finished or supervises that storm.
- No warning stops a report from being saved, or changes a figure, a step, a slope, a pattern or a mark.

It's only tested that a draft with a warning can be changed and made final.

### Names and dates (rules 23 to 25)
It's proved that no storm is given another's name and date, a date before 2000, or one that hasn't begun anywhere on earth, and that nobody is given another person's name. It's only tested that names count as the same when they differ just in capitals, or in spaces at either end.

### How the rest is tested
The page's tests read back its maps, tables and figures, and src/walkthrough.tests follows the example above. src/model.tests compares the server with a plain model of the rules, through changes of role and restarts, and with three actions at once. src/marks_model.tests and src/slips.tests have models of slopes, marks, who is off and slips, which they try on random maps. src/access.tests plays scenes that differ only in a secret, and compares all that outsiders are sent. src/entries.tests interrupts and leaves forms in many ways, on a good signal and a bad one. Other tests hold a request open across a change of role, lose replies and crash the server. A script fills the largest map on the built server and voids all of it, takes a second look at every field of another, and fills a third with slips.

## Working on it

    stet run --watch       # serves the app at http://127.0.0.1:8081, and follows your edits
    stet test --scripts    # runs the tests, which need Node 22.15 or later, Chromium and Python 3
    stet prove             # proves the claims
    stet accept            # records the stored types, after they change
    stet release           # writes a release of the server, with the page in it, to out/

- The server is in src/. Start with state.stet and state_rules.stet, which have the data and its rules, and access.stet, which says who may see what. fences.stet and patterns.stet do the comparing, readings.stet adds up second looks, slips.stet finds the drafts to warn of, and privacy.stet has only proofs.
- The tests are beside the code, in .tests files, and the helpers that they share are in src/helpers/.
- The page is in site/, and starts in site/src/app.stet. storm_screen.stet is its main screen, and entries.stet says what becomes of an entry that isn't saved. Where it does without one of Stet's ready-made parts, a comment beside that code says why.
- share/ has the grid, the crops and exact points, which both sides use, and package.stet limits what each side can access.

[AGENTS.md](AGENTS.md) lists what to keep in mind when you change it.

## Putting it online

For a hosting service, run `stet release --verify --target x86_64-linux-gnu` and then `stet deploy docker`, which adds a Dockerfile and out/backup. Ship everything in out/, and give it these settings.
- HOST=0.0.0.0 serves other machines, and PORT is 8080 by default. HOSTS lists the names that people call it by, separated by commas, such as hail.example.com. The server refuses any other, apart from an address or a local name such as localhost.
- STET_BEHIND_PROXY=https says that a proxy in front of it handles TLS. With no proxy, as on a local network, set it to `none`. Passwords and cookies then travel unencrypted.
- DATA is the folder that it saves in, which has to be on a disk that lasts. After the first start, set DATA_THERE=1, so that it won't start empty if that disk is missing. Back it up with `out/backup --from FOLDER --to NEW_FOLDER`, and never with cp.
- ADMIN_EMAIL and ADMIN_PASSWORD add an admin, and nobody can sign in until there is one. Use an address that's yours, since its mail can reset the password, and a password that isn't the example's. If no admin can sign in, a new address adds another. Any admin can demote or disable another.
- SMTP is the mail relay's HOST:PORT, and SMTP_LOGIN is user:password@HOST if it needs a login. MAIL_FROM is the sender's address, and SITE_URL is where a mail's links lead.

Stet's pages are experimental, and nothing limits how fast one signed-in person can call the server. Once an estimate has been voided, a release from before voiding won't start on that data.

The Pairs screen reads every storm that it covers, and begins with all seasons. That took 0.2 seconds for 200,000 fences, which is 100 of the largest maps with a new adjuster at every fence, and one pair's screen took 0.9. At 300,000 it was refused for needing too much memory, and then a season has to be given in the address, as in /pairs?season=2026. A supervisor's map comes with all of its voided estimates. With the largest map voided eight times over, and every note at its longest, that was 45 MB and took 0.2 seconds.
