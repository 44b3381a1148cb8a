# Reviews

Nothing below is still open. Each bug has been fixed, or is a limit that README.md gives. *New bout* now refuses a set list that has changed, and the owner's answer to every other question was to keep the behavior.

## 2027-01-08, of 8fa5002

Three small bugs. None was found in the poems that are offered, the flags, the overtime counts or the reading of times.

### What was tried

All of it was on the built page in Chromium, at desktop and phone sizes.

- 400 random bouts and tournaments, with runs a hundredth either side of the cutoff. All 1,420 cards agreed with a separate brute-force model on their counts, flags, and what they rule out and leave.
- 34 typed entries, with the ticket's among them. Undoing, removing, reloading and backing up runs with fractions. Odd and very long names.
- Backups that were cut short, doubled, edited by hand or in another encoding, and one restored twice.
- Double taps on 14 buttons, repeated Escape, two tabs, an older page, full storage, a killed browser and no signal.
- Size. A tap took up to 0.15 s with 60 poems of 30 runs, 0.5 s with 200 poems, and 0.2 s with 1,000 runs on each of five poems. Fractions made little difference. The slowest was 3.5 s, for six rounds from 100 group pieces by eight poets.

### Bugs, worst first

1. **A time that's typed for one poem is recorded for another, after a restore in a second tab.**
   - Input: from the sample, add "Last Call" as Rosa's solo, download a backup, and Undo. Add "Night Bus" as Dev's solo, rehearse it, and type `3:24.7`. In a second tab, restore the backup. Go back to the first, and press *Add run*.
   - Right: Night Bus has gone, so the dialog closes or refuses, as it does when another tab deletes its poem. Overtime counts have to come from a poem's own rehearsals.
   - Seen: the heading changes to "Last Call" with no message, and the typed time stays. Last Call, which was never rehearsed, is then "Over in 1 of 1 run". A running stopwatch carries over in the same way.
2. **Undo stops after 100 changes.**
   - Input: delete "Fire Drill", tap Dev under *Who's here* 100 times, and press Undo until it's disabled.
   - Right: Fire Drill is back. README.md says that Undo takes back any change until a reload or a change in another tab, and gives no limit.
   - Seen: Undo is disabled after 100 presses, and the poem and its six runs stay deleted.
3. **A backup that isn't UTF-8 gets "Something went wrong."**
   - Input: change Rosa to René in a backup, save it as Windows-1252, and choose it under *Restore a backup*.
   - Right: "That file isn't a backup from this page. Nothing was changed.", as for any other file that can't be read.
   - Seen: only the page's general error notice, which doesn't say that the file is at fault or that the team is untouched. Nothing is changed.

### For the owner to decide

These look deliberate, or are gaps that README.md names. Each was tried, and could hurt a coach.

- **Should a restore warn of every round that it forgets?** It had no red warning in these cases:
  - Mark "Hot Comb Gospel" after retitling it "Hot Comb", and restore a backup from before both. It's offered again.
  - Add and mark a solo of Rosa's, and restore a backup from before it was added. The round is gone, and her other solos are offered although she has had her one.
  - In bout 2, restore a backup of bout 1's set list from before the tournament was started. The question does say that the tournament is replaced. After *New bout*, bout 1's poems are offered.
- **Should 3:10.4 count as over, while it shows as 3:10?** It does, so two runs can both read 3:10 with only one of them red. Also, a typed `3:10.09` is over, but the page's stopwatch records the same run as 3:10, which isn't.
- **Should a full bout warn that it broke a rule?** Record a second solo of Rosa's in the last round by loosening the rules, and put them back. The page says only "That's the bout."
- **Should `3,05, 2,58` and `3:04,62` be accepted?** Both are refused with a message, the second as the ticket asks. But a number pad that has only a comma then has no way to type a fraction.
- **Is it acceptable that going back to an older page loses data?** Served again after this one, the page from before tournaments dropped the tournament at its first save, and turned 2:58.4 into 2:59, with no warning. A tab that had only been left open on that page did less harm than README.md says: once this page had been opened, it saved nothing, and said so.
- **Should a misspelled field in a backup be refused?** With `rehersals`, Fire Drill restores with none of its six runs, and no warning.
- **Should more than one unreadable notebook be kept?** A second one erases the first.

## 2027-01-08, a second look, of 2c21496

Three more small bugs, all in the form for a poem. The code hasn't changed since the review above, so its three are still open.

### What was tried

All of it was on the built page in Chromium, where the review above hadn't looked.

- About 10,000 random presses and entries across every screen and dialog, with 272 Undos and 323 restores of earlier states. Each Undo and restore gave exactly the notebook that it should. On 5,307 Bout screens, the offers, dead ends and overtime counts agreed with a separate brute-force model.
- The Performers field, by keyboard, by touch and with a word still being composed. Held Enter and Backspace, and double taps on *Stop* and on a performer's ×.
- 23 pasted or odd times, nine odd graces, and 11 pairs of titles that read alike. Searching and sorting the repertoire, and a backup with a byte order mark.
- Blocked storage, full storage with a second tab, Back to a page that another tab had changed, a stopwatch in a background tab, and two copies of the page on one site, also offline.
- Screens of 320 by 568, 360 by 640 and 667 by 300.
- 16 teams that were made to be hard to search. Those of up to eight poets took at most 1.4 s to show the Bout screen. The slowest took 15 s, for six rounds from 60 five-poet pieces by nine poets with three appearances each. That's well past README.md's slowest case, but no real team is likely to have it.

### Bugs, worst first

1. **Typing a poet's whole name and pressing Enter can cast a different poet.**
   - Input: from the sample, add the poet Ani. Add a poem "Night Bus", type `Ani` under *Performers*, press Enter, and save. Mark Ani as away.
   - Right: it's Ani's poem, since that's exactly her name, so it isn't offered while she's away.
   - Seen: Enter picks Imani, who is listed above Ani. Unless the coach notices the wrong name in the field, Night Bus is saved as Imani's solo, and is offered while Ani is away. With Joanna and then Ann on the team, `Ann` picks Joanna.
2. **Some styles of quotes, dashes and ellipses get a title accepted twice.**
   - Input: start a new bout and a tournament. Add `Dear Mom—Again` as Rosa's solo, mark it, and go on to bout 2. Add `Dear Mom--Again` as her solo.
   - Right: "There's already a poem with that title.", as `Dear Mom-Again` gets. Rule 10 in README.md says that the style of quotes, dashes and ellipses doesn't count.
   - Seen: it's accepted with no warning, and offered although the poem is spent. These pairs are accepted too: `"Home"` and `„Home“`, `"Casa"` and `«Casa»`, `Mama's` and `Mama´s`, `A-B` and `A―B` (U+2015), and `Wait…` and `Wait . . .`.
3. **A performer in an open form turns into another poet, after a change in a second tab.** It's like the first bug of the review above, but needs no restore.
   - Input: in one tab, add the poet Kai. In a second, start a poem and pick Kai. In the first, press Undo and add the poet Lee. Save the poem in the second.
   - Right: "That poet has been removed from the team.", as when the first tab removes Kai.
   - Seen: Kai changes to Lee in the field, with no message, and the poem is saved as Lee's. A restore in the other tab swaps a performer in the same way.

### For the owner to decide

- **Should *New bout* refuse if the set list has changed since it asked?** Leave its question open, start a new bout in a second tab, mark "Hot Comb Gospel" there, and say yes in the first. The new bout's round is cleared too, so its poem is offered again. *Next bout* refuses in such a case.
- **Should two copies of the page on one site keep separate teams?** Served from /varsity/ and /junior/, they share one notebook. *Start an empty team* in one cleared the other.
- **Should pasted times be read despite characters that can't be seen?** Two times with a no-break space between them are refused, and so is `03:04.62` after a left-to-right mark. The message then names text that looks right.
- **Should a title of only invisible characters count as blank?** One zero-width space is accepted as a title.
