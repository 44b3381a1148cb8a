# The Next Slam Poem

A backstage finder for a poetry slam coach, who has a minute between rounds to pick what goes on next. It runs in the browser, with no server, and opens without a signal after the first visit.

- **Bout.** Tap anyone who's away, and then the mood that the room needs. Each poem that can go on shows how often it ran over in rehearsal, which poems it would rule out, and what it leaves for later. Tap one to see the reasons and a way to finish the bout, and to mark it performed. *Edit rules* sets the time limit, the rounds and the appearances. *Start a tournament* is above the set list, and earlier bouts are below the rules.
- **Poems.** Add solos and group pieces. Type their rehearsal times as a phone gives them, or use the page's stopwatch. In a tournament, hold poems for a later bout.
- **Team.** Add poets, and download a backup to keep or to move to your phone.

The first visit has a sample team, one round into a bout. Tap *Fierce* to see why its most punctual poem is the wrong one. Undo takes back any change to the team, the bout or the tournament, until you reload or make one in another tab. It goes back 100 changes.

It's written in Stet, whose pages are experimental. It has only been tried in Chromium.

    stet run --watch    # serves the page
    stet test           # runs the tests, a few of them in Chromium
    stet prove          # proves the claims
    stet release        # writes the site to site/dist

## Titles and names

No two poems share a title, and no two poets a name. One rule compares both:

- **Punctuation counts as a space,** and so does any mark that's typed as an apostrophe, such as `´` or `ʼ`. Case, extra spaces and invisible characters don't count, and accents on letters do. So `Dear Mom—Again` is the same as `dear mom, again`, and `Papa` isn't `Papá`.
- **`3 A.M.` and `3 AM` are still different,** as are `Re-sign` and `Resign`. Punctuation is what Unicode calls so, which takes in `&` and `#`, but not symbols such as `+`, `$`, `~` or an emoji.
- In a title or name that's all punctuation, the marks do count, so `?` isn't `!`. Curly and straight quotes are the same there, as are a hyphen and an en or em dash, and `…` and `...`.
- A title of only invisible characters is accepted.
- A notebook or a backup that already has a pair such as `Home` and `Home?` still opens and restores. Every screen warns of it, and neither poem's form can be saved until one is retitled or deleted.
- Under *Performers*, a poet's whole name and Enter pick that poet, or nobody else if they're picked already. For anything else, Enter picks the first poet who's listed.
- If another tab removes, replaces or renames a poet who's picked in an open form, that poet leaves the field, and the form says so. It keeps the rest, and can't be saved until the coach changes the performers.

## Rehearsal times

Under *Rehearse* and in a new poem's form, a time can be written in any of these ways:

| | Whole seconds | Tenths | Hundredths |
|-|-|-|-|
| With a colon | `3:05` | `2:58.4` | `03:14.62` |
| With a full stop, on a number pad | `3.05` | `2.47.3` | `3.14.62` |
| With a comma, on a number pad | `3,05` | `2,47.3` | `3,14.62` |

- Minutes have one or two digits, and seconds have two, so `3.5` is refused. Only a full stop starts a fraction, which has one or two digits. A time has to be from 0:01 to 59:59 as typed, so `0:00.7` and `59:59.2` are refused.
- Several times can be typed at once, with spaces or commas between them. A time such as `3,05` can't have another comma beside it. If any is refused, the message names it, and none is added. Pasted times with a no-break space between them, or a direction mark, are refused.
- A run is shown to the nearest second, and a half goes up: 2:58.4 shows as 2:58, and 2:58.5 as 2:59.
- **A run is kept and judged as it was typed.** So by default 3:10.4 shows as 3:10 and is over, as it would be on the page's own stopwatch. Otherwise *Never over* could show a poem that had run over.
- If another tab deletes, replaces or retitles the poem that's being rehearsed, its dialog closes, and a time that wasn't recorded yet is dropped. Other changes to the poem or the bout leave it open. After a restore, it counts as the same poem only if the backup has it under the same id and title.
- The bout's time limit and grace are typed in whole seconds.
- A tab that's been open since before the page took fractions still reads the notebook, and counts the same runs as over. If it saves, each run with a fraction is rounded up for good, so reload it.

## Tournaments

- *Start a tournament* makes the current bout, as it stands, bout 1. *Next bout* then replaces *New bout*. It needs a performed poem, asks first, and keeps the set list as an earlier bout. While the set list is empty, *Reopen last bout* brings the latest one back to be corrected. Neither changes the rules or who's away.
- A poem is **spent** if it's in an earlier bout whose switch, *May be repeated*, is off, however it has been retitled or recast. It's never offered, marked or counted on to fill a round. It's listed among those that can't go on, with the latest such bout as the reason, even if it has an absent poet too, or is on the set list because a switch was turned off late. *Next bout* always leaves the switch off, also for a bout that was reopened.
- Any poem can be **held** for a later bout, from the repertoire or its closer look. It's still offered, and can be marked. A choice is flagged *Needs a held poem* when every way to fill the rounds after it uses one. Held and flagged choices come after the others, and dead ends last, where the held ones again come after the rest. A hold lasts until it's released, or its poem is deleted.
- A poem or a poet in an earlier bout can't be deleted or removed, whatever its switch.
- *End the tournament* asks first, and forgets the earlier bouts and the holds. The current bout stays. Starting an empty team ends it too.
- If another tab changes what *Next bout* or *End the tournament* is asking about, even a title or a name in those rounds, saying yes changes nothing, and the page says so. That goes for *New bout* too, if a tournament has started meanwhile.
- **Reload any tab that has been open since before the page had tournaments.** The older page drops the tournament when it saves.

## A coach's records

- A restore replaces the bout and any tournament too, since the page can't know which set list is tonight's. Its question warns of each poem that's on the set list or spent, and that the backup has as neither, and each absent poet whom it has as here, and follows what another tab does meanwhile. **A poem or poet that was renamed since the backup isn't recognized.** If an old backup has two titles or names that read the same, it warns when either would come back.
- *New bout* clears only the set list that it asked about. If another tab changes its rounds meanwhile, or a title or a name in them, saying yes changes nothing, and the page says so.
- A button acts only on the poem or poet that it showed. If another tab has put a different one in its place, or has changed its title or name, nothing is done, and the page says so. A poem's closer look closes then.
- A poet who performed in any round on the set list can't be removed. Taking those rounds back, or starting a new bout outside a tournament, lifts that refusal.
- A backup is refused if its earlier bouts or holds have a poem that it lacks. A notebook or a backup from before there were tournaments opens with none.
- If the saved notebook can't be read, the page opens with the sample. Every screen has a warning, through changes, restores and reloads, until the coach discards that text. She can download it exactly as it was saved, which discards nothing. Discarding asks first, can't be undone, and leaves the team on screen as it is. Text that an earlier visit set aside is offered too. **If it happens twice, only the later text is kept.** If the browser has no room to set the text aside, it stays where it is, and the page says that changes aren't being saved.
- A poem that breaks a rule can't be marked. **To record one that went on anyway,** loosen that rule under *Edit rules*, mark its absent poet as here, or let the bouts that spent it be repeated. Mark the poem, and then put the rule, the absence or the switches back. If a poem went on twice, add it again under another title, and mark that.
- A backup that isn't UTF-8 gets only the general error notice, and changes nothing.
- Two copies of the page on one site share one notebook, even from different folders.
- Unknown fields in a backup are ignored, so misspelling `rehearsals` in a hand-edited file drops those runs. That list is in whole seconds, rounded up. If a poem has a run with a fraction, `exact_rehearsals` has all its runs as typed, and the two lists have to agree.
- A limit that was tightened too late gets a warning above the poems, and a title that was saved twice gets one on every screen. Neither warning changes what's offered. Both are described below.

## The rules that it keeps

### Proved

These hold for every team, bout and setting of the rules. They share three gaps:

- They're about what the page works out and records. Drawing it, saving it, and tying each button to the right poem or poet are only tested.
- Undo, a restore and *Start an empty team* replace the whole notebook. They aren't "edits" below, and can remove or bring back anything. Only 11 and 12 limit a restore.
- Nothing proves that the page won't stop with an error before it has an answer.

**The list that the Bout screen draws from** (choices.stet). In all of these, a spent poem counts as one that the rules don't allow:

1. **No poem is offered twice in a bout, with an absent performer, or while it's spent.** Every poem that the rules do allow is offered, once.
2. **A choice is a dead end exactly when the remaining rounds couldn't be filled after it.** Every other choice comes with a lineup that fills them within the rules.
3. **Overtime counts come exactly from the recorded rehearsals.** A count is the number of runs that were longer than the limit plus the grace, even by a hundredth, out of all the runs.
4. **A choice rules out exactly the other poems that the rules would stop allowing, and those that it would turn into dead ends.** A dead end lists only the first kind.
5. **It leaves exactly the poems that are in some way of finishing the bout.** No poem is counted twice.
6. **A choice says "nothing funny" only if no way to finish after it has a funny poem,** and always says so if it takes away the last such way. That goes for every mood. A dead end, or a choice for the last round, says nothing of moods.

The page finds out exactly when the bout can't be filled, or can't end within every limit. It shows that warning only while a round is open, so **a full bout that broke a limit gets none.** If a limit was tightened too late, the lineups in 2 only avoid making that worse.

Each reason why a poem can't go on is true, and marking a poem never takes a team that's within all the limits past one. The mood and risk filters keep exactly the poems that their buttons describe (wish.stet). For the proofs, "the rules" are written out a second time in `Bout.permits`, which shares no helper with the code that it checks.

**What the notebook records** (notebook.stet, team.stet and bout.stet):

7. **A poem can be marked exactly when the rules allow it and it isn't spent.** That adds it to the set list with the cast that it has then, and changes nothing else. Taking it back, marking a poet away and starting a new bout also change only what they're about. **New bout clears only the rounds that the coach was asked about,** and frees no poem whose title wasn't among them. Outside a tournament, it's refused exactly when the rounds, or their titles or names, have changed. Comparing those titles and names is otherwise only tested, here and in 17.
8. **Adding runs appends just those runs to just the poem that the coach was timing.** That's the one with the same id and title, and if there's none, nothing is added. Removing one takes out just that run, or nothing if a different time is now in its place. No other edit to the team changes a poem's runs, and only editing that poem changes its cast.
9. **A poem is accepted exactly when it has a title of its own, and performers who are on the team under the ids and names that were picked,** and is recorded with the performers and moods that were given. **A form never overwrites what the coach hasn't seen.** If another tab has changed that poem, name or set of rules since the form opened, it's refused. So is deleting a poem that has changed since she was asked. That each form remembers what it opened with is only tested.
10. **No edit to the team makes two titles, or two poets' names, the same,** if none were before. A poet is added or renamed exactly when the name isn't blank or another poet's, and the form is up to date. That the comparison follows the rule under *Titles and names* is only tested.
11. **A backup is accepted exactly when it can be read, has no blank or repeated title or name, has every poem that's on its set list, in its earlier bouts or held, and wouldn't make the next poet who's added start out as away or as having performed.** In looking for repeats here, only case and spaces at either end are ignored, so that older backups still restore.
12. **A restore warns of exactly the performed or spent poems that the backup has as unused, and the absent poets that it has as here.** It goes by titles and names, compared as in 10. So **it doesn't warn of a poem or poet that was renamed, or that the backup lacks,** though their rounds are forgotten too. Nor does it warn of a spent poem that's on the backup's set list. A restore replaces everything if its warning is up to date, and otherwise changes nothing.
13. **No edit to the team removes a poet who's on the set list or in an earlier bout.** Removing a poet is refused exactly when they performed in one of those rounds, or are still in a poem. A poem from one of those rounds isn't deleted either.

**Tournaments** (notebook.stet and choices.stet):

14. **A spent poem is in no lineup, and isn't among those that a choice leaves.** The reason names the latest bout that has it and may not be repeated.
15. **A choice needs a held poem exactly when the later rounds can be filled, and every way to fill them uses one.** Its lineup has a held poem then, and only then. 1 to 6 hold whatever is held.
16. **No edit to the team or the bout's rules changes which poems are spent.** That depends only on the earlier bouts and their switches.
17. **Next bout keeps the set list as it was, and spends its poems along with those that were spent already.** It's refused exactly when the set list is empty, or the bout's number, set list, titles, names or open rounds aren't those that the coach was asked about. Reopening puts the latest set list back, and never over a performed poem. Neither changes the team, the rules, the absences or the holds. New bout is refused in a tournament.
18. Turning a bout's *May be repeated* switch changes no set list and no other switch. Holding or releasing a poem changes no other hold. Starting or ending a tournament leaves the team and the current bout as they are.

**Rehearsal times** (timing.stet and poem.stet):

19. A run is rounded to the nearest second for showing, and a half goes up.
20. A time in whole seconds, such as `3:05`, is read the same way for a run as for the time limit. **That any typed time is read correctly, with a fraction or without, is only tested.**
21. The form in which a poem is saved keeps all of it, including each run's fraction. Rounding a run up to a whole second never changes whether it's over. Writing that form as text, and reading it back, are only tested.

**On every screen** (app.stet). These rely on Stet's experimental model of a page:

22. Only a backup that passes 11 is restored.
23. No edit deletes a poem or removes a poet without the checks in 13. None but *New bout* and *Next bout* starts a bout over.
24. *Discard the text* asks before it erases a saved notebook that can't be read. That nothing else erases the latest such text is only tested.

### Checked when data is read

A backup or a saved notebook can't be read if it repeats an id or a performance, casts a poet who isn't on the team, has a number out of range, or has a poem whose two lists of runs disagree. The checks in 11 are made only on a backup. So a notebook that was saved with a title twice, before backups were checked, still opens and offers both poems, and its own backups are refused for as long as the titles match. Every screen warns of that until the coach mends it. It's proved that a repeat is found whenever there is one.

### Only tested

- That the latest text that couldn't be read can be downloaded, unchanged, until it's discarded. unread.tests plays random sessions in two tabs.
- What the page draws, including both flags, the *Held* labels, the bouts' numbers, the warnings, the charts, the wording of the reasons, and the adding up of "Rules out N". Page tests read them back against answers that were worked out by hand.
- That each button and form passes the right poem, poet and times to the proved functions, and that a restore is passed the warning that was drawn.
- That Enter casts the poet whose whole name was typed. It's proved that such a poet is found whenever there is one.
- That no button acts on a poem or a poet that has taken the id of the one on screen. state.tests tries each button, in a tab that has heard of the change and in one that hasn't.
- The order of the poems, reading a typed time, the stopwatch, Undo, saving, asking before a dialog's input is lost, that a closed dialog stays closed, double presses, that a backup reads back as it was written, that one from before tournaments or fractions opens, and two tabs at once.
- That an entry which could be typed before fractions means what it did, against a separate reader in timing.tests, and that an entry with a refused time adds none.
- That at 390 by 800, with five poets and no warning, the first card's title, count and flag show without scrolling in each of four rounds. That's tried with a title of two lines and names that take three rows. Longer ones could still push the flag out of view.

Two slow models check the rules a second way. choices.tests plays random bouts against one that tries every order of every poem. notebook.tests plays random nights against one that keeps its own records. Those start with one to seven poets, and have up to ten poems and one to six rounds. Between rounds, poets leave and return, the rules change, and poems are added, recast, timed, deleted and taken back. Other nights have tournaments too, with bouts ended and reopened, switches turned, and poems held and released.

Speed was only measured by hand, in Chromium on a desktop-class machine. Weighing 60 poems took 0.05 s under the usual rules. It took as long with 200 earlier bouts, and 200 poems took 0.3 s. Six rounds that could barely be filled from 60 group pieces by eight poets took 1.7 s, or 2.2 s when nearly every choice needed a held poem. The slowest team that was tried took 15 s: six rounds from 60 five-poet pieces by nine poets, with three appearances each. Nothing proves a bound.

## Where the brief was silent

- A run is over only once it passes the limit *and* the grace, so 3:10 is safe by default and 3:11 isn't. Set the grace to 0 to count from the limit. The stopwatch rounds its tenths up.
- A poem that was never timed isn't taken to be safe, so *Mostly under* and *Never over* both hide it.
- The rules cover up to six rounds, each poet's appearances and solos, and the fewest and most group pieces. A group piece is an appearance for everyone in it. There are no rules about order, so a poet may go on twice in a row.
- A dead end is flagged, and can still be marked.
- Looking ahead covers only the current bout. It assumes that whoever is away stays away, and uses poems of any mood and risk. Absences carry over to a new bout.
- Changing the rules or recasting a poem doesn't rewrite the rounds that have been performed. A limit that's tightened too late stops only the poems that would make it worse. So if more group pieces are owed than there are rounds left, group pieces can fill those rounds, and aren't flagged as dead ends. A warning above them says that the bout can't end within its rules.
- No two poems share a title, and one that's on the set list can't be deleted, since either could get a poem offered twice. A poet can't be removed while they're in a poem. The page can't tell if one poem has been entered under two different titles.
- A dialog asks before Escape or a reload loses what's in it. Cancel doesn't ask. A dialog that has closed stays closed until the coach opens it.
- On a phone, the set list has two rounds to a line, and cuts a title short after two lines.
- There are seven moods, which can't be edited.

## The code

In site/src, model/ has the rules as plain types and functions, with their claims. Start at choices.stet. state.stet saves the coach's notebook and keeps Undo, unread.stet looks after saved text that can't be read, and views/ draws the screens. Tests and styles are beside the files that they belong to.

The page uses Stet's look, icons, avatars, data table, dialogs, tabs, toasts, tooltips, MultiSelect, file button and undo history. It leaves out menus, since no row has more than four buttons and each should take one tap, and shortcuts, since it's meant for a phone in one hand. The restore question has a dialog of its own, since `dialog.confirm` can't show a warning that stands out or changes. Moods are checkboxes and not a MultiSelect, since all seven fit in view.
