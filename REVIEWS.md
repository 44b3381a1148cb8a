# Reviews

## 2027-01-08, of 8fa5002

Three small bugs. None was found in the poems that are offered, the flags, the overtime counts or the reading of times.

### What was tried

All of it was on the built page in Chromium, at desktop and phone sizes.

- 400 random bouts and tournaments, with runs a hundredth either side of the cutoff. All 1,420 cards agreed with a separate brute-force model on their counts, flags, and what they rule out and leave.
- 34 typed entries, with the ticket's among them. Undoing, removing, reloading and backing up runs with fractions. Odd and very long names.
- Backups that were cut short, doubled, edited by hand or in another encoding, and one restored twice.
- Double taps on 14 buttons, repeated Escape, two tabs, an older page, full storage, a killed browser and no signal.
- Size. A tap took up to 0.15 s with 60 poems of 30 runs, 0.5 s with 200 poems, and 0.2 s with 1,000 runs on each of five poems. Fractions made little difference. The slowest was 3.5 s, for six rounds from 100 group pieces by eight poets.

### Bugs, worst first

1. **A time that's typed for one poem is recorded for another, after a restore in a second tab.**
   - Input: from the sample, add "Last Call" as Rosa's solo, download a backup, and Undo. Add "Night Bus" as Dev's solo, rehearse it, and type `3:24.7`. In a second tab, restore the backup. Go back to the first, and press *Add run*.
   - Right: Night Bus has gone, so the dialog closes or refuses, as it does when another tab deletes its poem. Overtime counts have to come from a poem's own rehearsals.
   - Seen: the heading changes to "Last Call" with no message, and the typed time stays. Last Call, which was never rehearsed, is then "Over in 1 of 1 run". A running stopwatch carries over in the same way.
2. **Undo stops after 100 changes.**
   - Input: delete "Fire Drill", tap Dev under *Who's here* 100 times, and press Undo until it's disabled.
   - Right: Fire Drill is back. README.md says that Undo takes back any change until a reload or a change in another tab, and gives no limit.
   - Seen: Undo is disabled after 100 presses, and the poem and its six runs stay deleted.
3. **A backup that isn't UTF-8 gets "Something went wrong."**
   - Input: change Rosa to René in a backup, save it as Windows-1252, and choose it under *Restore a backup*.
   - Right: "That file isn't a backup from this page. Nothing was changed.", as for any other file that can't be read.
   - Seen: only the page's general error notice, which doesn't say that the file is at fault or that the team is untouched. Nothing is changed.

### For the owner to decide

These look deliberate, or are gaps that README.md names. Each was tried, and could hurt a coach.

- **Should a restore warn of every round that it forgets?** It had no red warning in these cases:
  - Mark "Hot Comb Gospel" after retitling it "Hot Comb", and restore a backup from before both. It's offered again.
  - Add and mark a solo of Rosa's, and restore a backup from before it was added. The round is gone, and her other solos are offered although she has had her one.
  - In bout 2, restore a backup of bout 1's set list from before the tournament was started. The question does say that the tournament is replaced. After *New bout*, bout 1's poems are offered.
- **Should 3:10.4 count as over, while it shows as 3:10?** It does, so two runs can both read 3:10 with only one of them red. Also, a typed `3:10.09` is over, but the page's stopwatch records the same run as 3:10, which isn't.
- **Should a full bout warn that it broke a rule?** Record a second solo of Rosa's in the last round by loosening the rules, and put them back. The page says only "That's the bout."
- **Should `3,05, 2,58` and `3:04,62` be accepted?** Both are refused with a message, the second as the ticket asks. But a number pad that has only a comma then has no way to type a fraction.
- **Is it acceptable that going back to an older page loses data?** Served again after this one, the page from before tournaments dropped the tournament at its first save, and turned 2:58.4 into 2:59, with no warning. A tab that had only been left open on that page did less harm than README.md says: once this page had been opened, it saved nothing, and said so.
- **Should a misspelled field in a backup be refused?** With `rehersals`, Fire Drill restores with none of its six runs, and no warning.
- **Should more than one unreadable notebook be kept?** A second one erases the first.
