# Reviews

## 2027-01-09, at d4afbd9

Two bugs, both on the page. I found no lost data, no wrong figure, and no estimate shown to an account that may not see it.

### Bugs
1. **The download misnames every field in column E.**
   - Input: Ann saves wheat at D1 30, E1 35 and F1 40, and presses Download under Your drafts. A supervisor's download under Fields is the same, once they're final.
   - Right answer: the Field column has `D1`, `E1` and `F1`, as the map and the table do. It's all that ties a row to its field.
   - What it did: it has `D1`, `'E1` and `F1`. The row is `"'E1","Wheat","35","Ann",""`. All of E1 to E40 get the apostrophe, and no other column did. `stet doc csv.Writer.for_people` says that Excel, Calc and Numbers show it, and a script that reads the file finds no E1. A new storm has 12 columns unless that's changed, so most maps have a column E.
2. **Voiding a spotlit pair's last fence fades the whole map, and hides every other pair's steps.**
   - Input: all wheat and final, Ann has A1 7 and A3 30, Bo has B1 70, and Cy has B3 40 and C3 40. A supervisor presses Spotlight on "Bo and Ann", opens A1, voids it and closes its panel.
   - Right answer: that pair is gone, and no Spotlight is on. So the map is drawn in full, with the step of 10 between A3 and B3 that its table lists.
   - What it did: all 24 squares stay faded and no step is drawn, with nothing to say why. The button that would turn it off went with the pair. It happens too if another supervisor does the voiding. If no other pair is left, the panel has no button at all, and I had to reload.

### For the owner to decide
I saw each of these. The rules allow them, but they could hurt someone.
- **A supervisor who still has drafts can read their neighbors through a second account.** Bo has a draft at B1, and is promoted. He invites another address of his as an adjuster, makes one field final with it, and reads Ann's A1 while he can still change B1. Should someone with drafts be able to invite?
- **One hail that's opened twice lets an adjuster read one copy while reporting the other.** README.md names this gap. A date that's a day out does it, and so does a doubled space inside the name, though the page shows the two names alike. Two people can be shown as "Ann Lee" in the same way.
- **A supervisor can void away a pattern that names them.** Ann reads 20 above Bo at three fences, and is promoted. She voids one of Bo's fields, and the pair drops to "Too few fences". Rule 16 only stops her voiding her own, though the void is kept with her name.
- **Some slips get no warning.** Bo's 7 among three of Ann's final 70s has none. That's the open question in NOTES.md, and the brief is on the side of leaving it so. Nor do two 7s side by side among his own 70s, as the ticket's rule has it.
- **Two storms with one name can't be told apart in the tables.** With a Rosetown in 2025 and in 2026, All picked fields had two rows that both read "B1 Rosetown Waiting 20% Ann Bo". A pair's table of fences has no date either.
- **A real edge in the hail counts against the adjusters.** Two columns of 60 beside two of 30, with the adjuster changing there, are "Beyond the slope". README.md says so, but the page doesn't.
- **Small things.** Searching a table of steps doesn't find a side's loss or "Not checked". With 302,100 fences in one season, Pairs is refused even for that season, so README.md's way round doesn't help then.

### What I tried
- **On the built server:** four adjusters racing for the squares of the largest map, with a kill before and after making final. Their slips, gaps, left overs, patterns and marks all matched a model that I wrote from NOTES.md. Also a stranger's and an adjuster's calls to the supervisors' queries, the edges of dates, the longest notes, an admin's address that an adjuster already has, and 150 of the largest maps.
- **In scenes:** odd losses, names and addresses; slow, lost and offline saves, and a reload during one; a second device changing drafts under the question; a square taken or voided while its form is open; clearing drafts that have just changed; requests held open across a demotion or a disabling; sending, withdrawing and recording second looks; paging 31 storms of one date; and sorting, searching and downloading. I looked at the map, a slip's panel and a pair's screen at a phone's width.
- **On the claims:** in a copy, I had the Pairs screens count every second look twice. `stet prove` still passed, and src/readings.tests failed, so that part is tested and not proved.

## 2027-01-09, second review, at 1150877

One more bug, on the page. The code hasn't changed since the review above, so its two bugs are still open. That one tried the page in scenes, and this one used the built server and Chromium.

### Bug
1. **A reload turns a half-entered field's crop into wheat, and keeps its loss.**
   - Input: Ann opens A1, chooses Canola, types 60 and saves. She opens B1, whose form starts with Canola, and types 65. The page is reloaded, as a phone may do to a tab that's in the background. She presses Save draft.
   - Right answer: B1 is canola at 65, as her form said. Or else the entry isn't put back, or she's told that its crop was lost. The crop decides which fields are compared, and can't be corrected once it's final.
   - What it did: the form came back as Wheat and 65, with no notice, and saved B1 as wheat at 65. If she closes the tab and opens that address again, it has Wheat and 65 too, and says "What you had typed here has been put back." A crop that she chose by hand in that form does come back.

### For the owner to decide
I saw each of these. The rules allow them, but they could hurt someone.
- **A correction that isn't saved can go without a word, and the old figure become final.** Ann changes A1's crop from Wheat to Canola and taps B1, or types 70 over its 7 and goes to Storms and back. Neither gets a notice, and Make final then keeps wheat, or 7. A typed loss is quoted if she taps another square, so she may expect a warning.
- **Fields that are entered with no signal are lost.** Offline, Ann sends A1 canola 61, B1 oats 62 and C1 flax 63, and the signal is back 45 seconds later. None is saved. C1 is still in its form, and a notice quotes "61" and "62" with no square or crop. Should drafts wait on the phone?
- **A field's only second look is easy to waste.** For "Ann reads higher than Bo", the suggested A1 offers Bo as someone to send, with no hint that rule 28 won't count his look. And an inspector's form starts with Wheat, so Cy, who types just a loss at Ann's canola, records wheat for good. After both, the pattern says "Ann: no second looks count."
- **A supervisor who still has drafts isn't told that a storm is left out.** With one draft in a storm that has a pattern and two second looks, Di's Pairs screen says "Pairs appear when two adjusters have final estimates…", and her Second looks says "No fields are picked."
- **A supervisor can enable an adjuster whom an admin disabled.** NOTES.md says only that supervisors invite adjusters. Also, one tap makes a supervisor an admin, with no question, and an admin can demote or disable any other.
- **Nobody is told that a second look or an invitation is stuck.** A look still says "Waiting for Bo" once Bo is disabled. An invitation whose address the mail relay refuses is accepted, and only the server's log says that it wasn't sent.
- **Small things.** Shaded by adjuster, the ninth has the first one's color, so Ann Lee's and Amy Loewen's squares were alike, both marked AL. On a phone 360 pixels wide, People cuts off the line that has each person's role. A storm's name that's a long run of towns joined by slashes makes the page wider than the phone.

### What I tried
- **In Chromium:** reloading, closing and leaving half-filled forms; typing before the script has come; Back under the question, and after signing out; losses with commas and points in three languages; a filter whose last row has gone; the list of inspectors changing under a choice; and the largest map, on a desktop and a phone. With 40 adjusters, 780 pairs and twelve of the largest maps, Pairs, Storms and a map each opened in under a second.
- **Accounts:** deleting, disabling and repeating invitations across roles; two admins demoting each other at once; a restart with the first admin demoted; and an admin's changes held open across a demotion or a disabling, which were all refused.
- **Running it:** upgrading the data of 3bf0f94, which is from before voiding, with a form open, and then going back; data files cut short, altered or missing; two servers on one folder; and a mail relay that's down across a kill. Nothing saved was lost, and a damaged journal stopped the server.
- **Not tried:** `stet deploy docker`, out/backup and the `--verify` step of a release. They need Stet's extra tools, which weren't installed. The release was built, and its 211 tests passed.
