# Notes

No question about the spec is open.

## Rules that always hold

### Who may see and do what
| Person | May see | May do |
|-|-|-|
| A visitor | Nothing | Sign in. Nobody joins without an invitation, since a second account would let an adjuster peek |
| An adjuster who is still reporting a storm | Their own estimates, which of those look like slips, and which squares are taken, but not by whom | Report, change and remove their own drafts, and make them final |
| An adjuster who is final in a storm | Everyone's final estimates there, the steps between them with their slopes, and their own that were voided | Nothing more in that storm |
| Anyone who is sent for a second look | Where the field is, and what they found themselves | Record what they found, once |
| A supervisor | Final and voided estimates, steps with their slopes, pairs with their marks, second looks, and how many drafts each adjuster has | Open storms, pick fields for a second look, void final estimates, clear abandoned drafts, and invite adjusters |
| An admin | The same as a supervisor | That, and give roles |

### Estimates
1. Nobody sees another's estimate in a storm while they can still add or change one of their own there. That holds across a change of role, which applies even to a request that's still arriving.
2. Nobody sees another's draft, not even a supervisor.
3. Nobody writes an estimate in another's name, or changes another's. A supervisor may only clear a draft, or void a final estimate.
4. Final is final. A final estimate is never changed, and only leaves the map by being voided. Its adjuster adds no more to that storm, even then.
5. Nobody else can make an adjuster's drafts final. Nobody becomes final in a storm without a field there, except a supervisor who was demoted after it had final estimates.
6. A field has one estimate in each storm, apart from any that were voided. It's a whole percent from 0 to 100, on that storm's map.
7. Only a supervisor opens, changes or deletes a storm, and not one in which they have drafts.

### Comparing
8. Two fields are compared only if they share a side, have the same crop, are in the same storm and have different adjusters. A shared corner isn't enough, and each fence counts once.
9. Steps, slopes, patterns and marks come only from the final estimates on a storm's map, as their adjusters saved them. A draft, a voided estimate, a second look or a warning has no part in them, and a slope never changes a step or a pattern.
10. A pattern needs at least three fences, with one adjuster the higher on at least four in five of them, and on average too. A step of any size counts, and on a tie neither is higher.
11. Only a supervisor is shown pairs and patterns, and all that's said of those draws only on storms that they supervise. Only someone who may see a step gets its slope.

### The storm, or the adjuster
12. Crossing a fence in a straight line from P to Q, the square just before P gives a rise of P minus it, if it has P's adjuster and crop. The square just after Q gives one of it minus Q, if it has Q's. The slope is the mean of the two rises, or the only one, and with neither the fence is not checked. Left over is Q minus P, minus the slope.
13. Figures are firm if there are at least three, at least four in five are above zero, and they average 5 points or more. That's decided on exact values.
14. Every pattern has a mark, and no other pair does. With its fences crossed toward its higher adjuster, it's "Slope not checked" if fewer than three are checked, "Beyond the slope" if their left overs are firm, and otherwise "May be the storm".
15. A pattern counts every recorded second look at either adjuster's fields in the storms that the screen covers, on a fence or not. It leaves out one that found another crop, one that the other of the two took, and one whose estimate was voided.
16. Second looks point to the higher adjuster reading high if their amounts over are firm, and to the lower reading low if their amounts under are firm. Both can be said, whatever the mark. Otherwise they don't settle it yet.

### Second looks and voiding
17. Only a supervisor of that storm picks a field for a second look, sends someone to it, withdraws its look or voids its estimate. That estimate has to be final, and another's. A page that's out of date never does any of these to a newer estimate.
18. Nobody takes a second look at their own field. Only the person who was sent records the result, which is kept beside the first estimate, and is never changed or lost.
19. A voided estimate is never changed or lost. It's kept with who voided it, when and why, and only its adjuster and that storm's supervisors see any of that.
20. Voiding withdraws a second look there that isn't yet recorded. One that's recorded stays with the voided estimate, for its inspector and that storm's supervisors.

### Slips
21. A draft's neighbors are its adjuster's own drafts in that storm that share a side with it and have its crop. Another's estimate is never one, whether it's a draft or final.
22. A draft looks like a slip if it has a neighbor, and its loss is 40 points or more above all of them, or 40 or more below all of them. Only its adjuster is warned, and a final estimate has no warning. A warning never stops a draft from being saved or made final.

### Names and dates
23. No storm is given another's name and date, ignoring capitals and spaces at either end.
24. Nobody is given another person's name, compared in the same way, even if that person is disabled or only invited.
25. No storm is given a date before 1 January 2000, or one that hasn't yet begun anywhere on earth. So on the prairie, tomorrow's is accepted for most of the day.

### Entries that aren't saved
26. What's saved is what the form showed. An entry that's put back in its form, after a reload, a closed tab or Back, is whole: crop, loss and note.
27. Nobody sees another's unsaved entry, even after signing in on the same phone. Signing out erases it, and so does a reload after the session has ended.
28. Nothing that was entered for a field is dropped unless its author gave it up, or got a notice of it. README.md gives the two limits on that.
    - Close gives up an entry that hasn't been sent, and so does canceling or discarding a second look's form.
    - An entry gets a notice if its form goes in any other way with unsaved changes, or if it was sent and not saved, even if its form showed the error. One from a closed tab gets it when its storm is next opened, unless that's at its own form.
    - Each field has one notice, for its latest entry, with the storm, square, crop, loss and any note as entered. Notices are above every screen, with the latest first.
    - A notice stays until it's dismissed, which erases its entry, or until that field is saved or removed, the map has just that entry as a draft, or its author signs out.
    - The page doesn't let an adjuster make a storm's estimates final while one of its fields has a notice, unsaved changes in its form, or a save on its way. A second look's notice doesn't hold that up.

## Other rules that a user would notice

### Storms
- A storm's map has up to 26 columns, A to Z from the west, and up to 40 rows, numbered from the north.
- Once a storm has had a final estimate, or while it has a draft, its map can grow but not shrink, and it can't be deleted.
- A storm that was saved as a double, or with an early date, may be edited and stay so. Only a name or a date that the edit changes is refused.
- A season is the calendar year of a storm's date.

### People
- Supervisors don't report fields. One who was promoted with drafts in a storm stays an adjuster there until those are final or gone.
- A supervisor who becomes an adjuster can't report in a storm whose estimates they could already see, even if they were disabled at the time. One who hasn't accepted their invitation has seen none.
- Nobody can change a name once its invitation is accepted. Someone who is invited again can keep theirs, even if an earlier release gave it to another too.
- An admin whom the settings add is named Admin, or if that's taken, Admin 2, Admin 3 and so on.

### Reporting
- The crop comes from a list with no "other", since two others needn't be alike.
- An adjuster makes all of their drafts for a storm final at once.
- Opening a field that has a notice shows what's saved, unless it's by Back, or its entry is from a closed tab. If an entry is put back after its draft was changed on another device, the parts that weren't edited here show as they're now saved.
- A draft that looks like a slip has a sign on its square and "Check this one" in its row on the screen. Its panel says which way, and gives each neighbor's loss. All of those go by what's saved, and not by what's being typed.
- The question before making estimates final names the first ten drafts that look like slips, and says how many more there are. Those, and a draft's neighbors, are listed from the north, and within a row from the west.
- Clearing an adjuster's drafts deletes them unread, and frees their squares. It's refused only if their number has changed since the supervisor saw it, and the adjuster isn't told.
- A download writes each field as the map names it. A note or a name that a spreadsheet would run as a formula, or change, has an apostrophe before it.
- Escape or a tap outside a dialog asks before it discards what was entered there. Cancel doesn't ask.

### Steps and patterns
- A storm's screen counts only its own fences. The Pairs screens add up those of several storms.
- A step of 10 points or more is drawn boldly.
- In a table or a field's panel, a step's slope and left over are crossed toward its higher side. A tie is crossed toward its west or north side, which the table lists as the higher. Each table of steps has a sentence on what slope and left over mean.
- A pattern says how many of its fences were checked and their average left over, and for each adjuster how many second looks count and how far over or under they are on average. If its fences all touch one field, it comes with a caution.
- An average is shown to one decimal, with a half rounded away from zero. So one that shows as 5.0 may fall just short of firm.
- Patterns are listed as Beyond the slope, then Slope not checked, then May be the storm, and within each the widest first.
- A storm's card counts the patterns that may be the storm apart from the rest. It says "No pattern" only if it has neither kind.
- Every pair's chart has the same scale, which stops at 40 points each way. Its bars and their left overs are crossed toward the adjuster who is higher on average. Past twelve fences, its list of left overs is folded away until it's opened.
- A spotlight goes off when its pair has no fence left, whoever did the voiding, and when its viewer no longer supervises that storm.

### Second looks and voiding
- A storm suggests up to five fields for a second look: those not yet picked whose fences add the most points to its patterns. Patterns that may be the storm only fill the places that the rest leave, and no field comes twice. It doesn't suggest a supervisor's own fields to them.
- A final estimate has one second look, which can be withdrawn or given to someone else until it's recorded. A supervisor may take one. It needn't be blind, and its result says whether it was.
- An adjuster isn't told that their own field was picked, or what was found, unless they supervise that storm.
- A result that arrives after its estimate was voided is accepted if its inspector has since been sent to that square afresh, and is kept beside the newer estimate. Otherwise it's refused.
- Voiding takes a reason of up to 300 characters, and can't be undone. The estimate leaves the map, the suggestions and the counts of fields, and its square is free for anyone who is still reporting. A new final estimate there can be picked, or voided, afresh. It's its new adjuster's field alone, so the one whose estimate was voided may be sent there.
- A square that has a voided estimate is marked for those who may see it, and its panel lists the latest first. An adjuster whose fields were all voided stays in the storm's crew, with none.
