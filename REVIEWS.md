# Reviews

## 2027-01-09, at d4afbd9

Two bugs, both on the page. I found no lost data, no wrong figure, and no estimate shown to an account that may not see it.

### Bugs
1. **The download misnames every field in column E.**
   - Input: Ann saves wheat at D1 30, E1 35 and F1 40, and presses Download under Your drafts. A supervisor's download under Fields is the same, once they're final.
   - Right answer: the Field column has `D1`, `E1` and `F1`, as the map and the table do. It's all that ties a row to its field.
   - What it did: it has `D1`, `'E1` and `F1`. The row is `"'E1","Wheat","35","Ann",""`. All of E1 to E40 get the apostrophe, and no other column did. `stet doc csv.Writer.for_people` says that Excel, Calc and Numbers show it, and a script that reads the file finds no E1. A new storm has 12 columns unless that's changed, so most maps have a column E.
2. **Voiding a spotlit pair's last fence fades the whole map, and hides every other pair's steps.**
   - Input: all wheat and final, Ann has A1 7 and A3 30, Bo has B1 70, and Cy has B3 40 and C3 40. A supervisor presses Spotlight on "Bo and Ann", opens A1, voids it and closes its panel.
   - Right answer: that pair is gone, and no Spotlight is on. So the map is drawn in full, with the step of 10 between A3 and B3 that its table lists.
   - What it did: all 24 squares stay faded and no step is drawn, with nothing to say why. The button that would turn it off went with the pair. It happens too if another supervisor does the voiding. If no other pair is left, the panel has no button at all, and I had to reload.

### For the owner to decide
I saw each of these. The rules allow them, but they could hurt someone.
- **A supervisor who still has drafts can read their neighbors through a second account.** Bo has a draft at B1, and is promoted. He invites another address of his as an adjuster, makes one field final with it, and reads Ann's A1 while he can still change B1. Should someone with drafts be able to invite?
- **One hail that's opened twice lets an adjuster read one copy while reporting the other.** README.md names this gap. A date that's a day out does it, and so does a doubled space inside the name, though the page shows the two names alike. Two people can be shown as "Ann Lee" in the same way.
- **A supervisor can void away a pattern that names them.** Ann reads 20 above Bo at three fences, and is promoted. She voids one of Bo's fields, and the pair drops to "Too few fences". Rule 16 only stops her voiding her own, though the void is kept with her name.
- **Some slips get no warning.** Bo's 7 among three of Ann's final 70s has none. That's the open question in NOTES.md, and the brief is on the side of leaving it so. Nor do two 7s side by side among his own 70s, as the ticket's rule has it.
- **Two storms with one name can't be told apart in the tables.** With a Rosetown in 2025 and in 2026, All picked fields had two rows that both read "B1 Rosetown Waiting 20% Ann Bo". A pair's table of fences has no date either.
- **A real edge in the hail counts against the adjusters.** Two columns of 60 beside two of 30, with the adjuster changing there, are "Beyond the slope". README.md says so, but the page doesn't.
- **Small things.** Searching a table of steps doesn't find a side's loss or "Not checked". With 302,100 fences in one season, Pairs is refused even for that season, so README.md's way round doesn't help then.

### What I tried
- **On the built server:** four adjusters racing for the squares of the largest map, with a kill before and after making final. Their slips, gaps, left overs, patterns and marks all matched a model that I wrote from NOTES.md. Also a stranger's and an adjuster's calls to the supervisors' queries, the edges of dates, the longest notes, an admin's address that an adjuster already has, and 150 of the largest maps.
- **In scenes:** odd losses, names and addresses; slow, lost and offline saves, and a reload during one; a second device changing drafts under the question; a square taken or voided while its form is open; clearing drafts that have just changed; requests held open across a demotion or a disabling; sending, withdrawing and recording second looks; paging 31 storms of one date; and sorting, searching and downloading. I looked at the map, a slip's panel and a pair's screen at a phone's width.
- **On the claims:** in a copy, I had the Pairs screens count every second look twice. `stet prove` still passed, and src/readings.tests failed, so that part is tested and not proved.
