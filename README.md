# The Next Slam Poem

Between the rounds of a poetry slam, a coach has a minute to pick what goes on next. This page holds her team's solos and group pieces, with their moods, performers and rehearsal times. She taps the mood that the room needs, and sees which poems can still go on, how often each ran over in rehearsal, and what it would cost her in later rounds.

The page runs in the browser, with no server, and opens without a signal after the first visit. It's written in Stet, whose pages are experimental, and it has only been tried in Chromium.

## Start it, and pick the next poem

Run `stet run --watch` in this folder, and open the address that it prints. The first visit has a sample team. It's in round 2 of 4, and June is away.

1. Tap *Fierce*. The page says "3 poems like that can go on, including 1 dead end." It lists Say My Whole Name, Random Screening and Fire Drill. Fire Drill is the most punctual, at "Over in 0 of 6 runs", but its card warns, "Dead end. Leaves no way to fill rounds 3 and 4."
2. Tap *Say My Whole Name*, which is "Over in 2 of 7 runs". Its closer look opens. It rules out Fire Drill, Hot Comb Gospel and Duet for One Umbrella, since "Imani would have no appearances left". One way to finish is Ode to My Father's Voicemail, and then Inventory of My Brother's Room.
3. Tap *Mark performed*. The poem joins the set list, and the page says "Round 3 of 4" and "7 poems can go on."
4. Tap *Undo*. It's "Round 2 of 4" again.

That was the *Bout* screen, where you also mark who's away, edit the rules and run a tournament. Tap *Start your own* to clear the sample. Then add poets under *Team*, and add and time their poems under *Poems*. *Team* also has a backup to download, to keep or to move to your phone.

## What is proved, and what is only tested

The brief makes three promises, and they're proved for every team, bout and setting of the rules:

1. **No poem is offered twice in a bout, or with an absent performer.** Every poem that the rules allow is offered, once, unless an earlier bout of a tournament has spent it.
2. **A choice is flagged as a dead end exactly when the remaining rounds couldn't be filled after it.** Every other choice comes with a lineup that fills them within the rules.
3. **Overtime counts come exactly from the recorded rehearsals.** A count is the number of runs that were longer than the limit plus the grace, even by a hundredth, out of all the runs.

Further down, each other rule that's proved begins with **Proved**. All the proofs share these gaps:

- They're about what the page works out and records. Drawing it, saving it, and passing each button or form what was on screen are only tested.
- Undo, a restore and *Start an empty team* replace the whole notebook, which is all that the coach keeps. They aren't "edits" below, and can remove or bring back anything.
- That no screen gets around a check relies on Stet's experimental model of a page.
- Nothing proves that the page won't stop with an error, or how long it takes.

The rest is only tested, apart from a few limits that were found by hand. That includes the order of the poems, the adding up of "Rules out N", the charts, the wording, the stopwatch, Undo, double presses, and writing a notebook as text and reading it back. Page tests read the screens back against answers that were worked out by hand, in one tab and in two. Two slow models, in choices.tests and notebook.tests, play random bouts and tournaments of up to seven poets, ten poems and six rounds, and check the rules a second way.

## The other rules

Where a rule says "exactly", it supposes one tab. *Another tab* has the refusals that a second one can add.

### Choosing a poem

- **Proved:** A choice rules out exactly the other poems that the rules would stop allowing, and those that it would turn into dead ends. A dead end lists only the first kind. A choice leaves exactly the poems that are in some way of finishing the bout, and no poem is counted twice.
- **Proved:** A choice says "nothing funny" only if no way to finish after it has a funny poem, and always does if it takes away the last such way. That goes for every mood. A dead end, or a choice for the last round, says nothing of moods.
- **Proved:** The mood and risk filters keep exactly the poems that their buttons describe. A poem that was never timed isn't taken to be safe, so *Mostly under* and *Never over* both hide it.
- **Proved:** Each reason why a poem can't go on is true.
- Looking ahead covers only the current bout. It assumes that whoever is away stays away, and uses poems of any mood and risk.
- The safest poems come first. Those that are held or need a held poem come after the others. Dead ends come last, and the held ones again come after the rest.

### The bout and its rules

- The rules cover the time limit and its grace, up to six rounds, each poet's appearances and solos, and the fewest and most group pieces. A group piece is an appearance for everyone in it. There are no rules about order, so a poet may go on twice in a row.
- **Proved:** A poem can be marked exactly when the rules allow it and it isn't spent, even if it's a dead end. Marking never takes a team that's within all the limits past one.
- **Proved:** A round keeps the cast that its poem had when it was marked, whatever is recast or changed in the rules later. Marking a poem, taking it back, marking a poet away and starting a new bout each change only what they're about, so absences carry over to a new bout.
- **Proved:** No edit but *New bout* and *Next bout* starts a bout over.
- A limit that's tightened too late stops only the poems that would make it worse, and the lineups only avoid making it worse. So if more group pieces are owed than there are rounds left, group pieces can fill those rounds, and aren't dead ends.
- **Proved:** The page finds out exactly when the bout can't be filled, or can't end within every limit. Its warning shows above the poems, and only while a round is open, so **a full bout that broke a limit gets none.**
- **To record a poem that went on against a rule,** loosen that rule, mark its absent poet as here, or let the bouts that spent it be repeated. Mark the poem, and then put things back. If a poem went on twice, add it again under another title, and mark that.

### Poems and poets

- **Proved:** A poem is accepted exactly when it has a title of its own and performers who are on the team, and it's recorded with the performers and moods that were given. Only editing that poem changes its cast. A poet is added or renamed exactly when the name isn't blank or another poet's.
- **Proved:** No edit deletes a poem or removes a poet that's on the set list, or in an earlier bout whatever its switch. That lasts until those rounds are taken back, cleared by *New bout*, or forgotten when the tournament ends. Nor can a poet be removed while they're in a poem.
- Under *Performers*, a poet's whole name and Enter pick that poet. If they're picked already, the list has "Ani (already picked)", and Enter picks nobody else. After anything else, Enter picks the first poet who's listed. It's proved only that a poet with the typed name is found whenever there is one.
- There are seven moods, which can't be edited.

### Titles and names

- **Proved:** No edit makes two titles, or two poets' names, the same, if none were before. A poem that was entered twice could be offered twice. How they're compared, below, is only tested, and the page can't tell if one poem has been entered under two different titles.
- Punctuation counts as a space, and so does any mark that's typed as an apostrophe, such as `´` or `ʼ`. Case, extra spaces and invisible characters don't count, and accents do. So `Dear Mom—Again` is the same as `dear mom, again`, but `Papa` isn't `Papá`, `3 A.M.` isn't `3 AM`, and `Re-sign` isn't `Resign`. Punctuation is what Unicode calls so, which takes in `&` and `#`, but not `+`, `$`, `~` or an emoji.
- In a title or name that's all punctuation, the marks do count, so `?` isn't `!`. Curly and straight quotes are the same there, as are a hyphen and an en or em dash, and `…` and `...`.
- A title of only invisible characters is accepted.
- A saved notebook that already has a repeat opens, and offers both poems. Every screen warns of it, and neither poem's form can be saved until one is retitled or deleted. It's proved that a repeat is found whenever there is one.
- A backup is refused for a repeat only if the two differ in nothing but case and spaces at either end. That goes for such a notebook's own backups too, until it's mended. A backup with `Home` and `Home?` restores, and gets the warning.

### Rehearsal times

Under *Rehearse* and in a new poem's form, a time can be written in any of these ways:

| | Whole seconds | Tenths | Hundredths |
|-|-|-|-|
| With a colon | `3:05` | `2:58.4` | `03:14.62` |
| With a full stop, on a number pad | `3.05` | `2.47.3` | `3.14.62` |
| With a comma, on a number pad | `3,05` | `2,47.3` | `3,14.62` |

- Minutes have one or two digits, and seconds have two, so `3.5` is refused. Only a full stop starts a fraction, which has one or two digits. A time has to be from 0:01 to 59:59 as typed, so `0:00.7` and `59:59.2` are refused.
- Several times can be typed at once, with spaces or commas between them, but a time such as `3,05` can't have another comma beside it. If any is refused, the message names it, and none is added. Pasted times with a no-break space between them, or a direction mark, are refused.
- The time limit and the grace are typed in whole seconds. It's proved that such a time is read the same way for a run as for the limit, but **that any typed time is read correctly is only tested,** partly against the reader from before there were fractions.
- A run is kept and judged as it was typed, and the stopwatch rounds its tenths up. Under the usual limit and grace, 3:10 is safe, and **3:10.4 is over although it shows as 3:10.** Set the grace to 0 to count from the limit.
- **Proved:** A run is rounded to the nearest second for showing, and a half goes up, so 2:58.5 shows as 2:59.
- **Proved:** Adding runs appends just those runs to just the poem that was being timed. Removing one takes out just that run, or nothing if a different time is now in its place. No other edit changes a poem's runs.

### Tournaments

- *Start a tournament* makes the current bout, as it stands, bout 1. *Next bout* then replaces *New bout*, and asks first. Earlier bouts are listed below the rules, each with a switch, *May be repeated*.
- **Proved:** *Next bout* needs a performed poem, and keeps the set list as an earlier bout with its switch off, even if it had been reopened. While the set list is empty, *Reopen last bout* brings the latest one back to be corrected. *New bout* is refused in a tournament.
- **Proved:** A poem is **spent** exactly when it's in an earlier bout whose switch is off, however the team or the rules are edited. It's never offered or counted on to fill a round, and its reason names the latest such bout.
- A spent poem is listed among those that can't go on, with that reason, even if it has an absent poet too, or is on the set list because a switch was turned off late.
- Any poem can be **held** for a later bout, from the repertoire or its closer look. It's still offered, and can be marked. A hold lasts until it's released, or its poem is deleted.
- **Proved:** A choice is flagged *Needs a held poem* exactly when the later rounds can be filled, and every way to fill them uses one. Its lineup has a held poem then, and only then. The other proofs hold whatever is held.
- *End the tournament* asks first, and forgets the earlier bouts and the holds. Starting an empty team ends it too.
- **Proved:** A switch changes no set list or other switch, and a hold no other hold. *Next bout* and reopening keep the team, the rules, the absences and the holds. Starting or ending a tournament keeps the team and the current bout.

### Backups and saving

- A backup or a saved notebook can't be read if it repeats an id or a performance, casts a poet who isn't on the team, or has a number out of range. That's checked each time that one is read. One from before there were tournaments or fractions can be read.
- **Proved:** A backup is accepted exactly when it can be read, has no blank or repeated title or name, has every poem that's on its set list, in its earlier bouts or held, and wouldn't make the next poet who's added start out as away or as having performed. No screen restores any other.
- A backup that isn't UTF-8 gets only the general error notice, and changes nothing.
- Unknown fields in a backup are ignored, so misspelling `rehearsals` by hand drops those runs. That list is in whole seconds, rounded up. If a poem has a run with a fraction, `exact_rehearsals` has all its runs as typed, and the file can't be read unless the two agree. It's proved that this form keeps all of a poem, and that rounding up never changes whether a run is over.
- A restore replaces the bout and any tournament too, since the page can't know which set list is tonight's.
- **Proved:** A restore warns of exactly the performed or spent poems that the backup has as neither, and the absent poets whom it has as here. It goes by titles and names, and warns if either of a repeated pair would come back. So **it doesn't warn of a poem or poet that was renamed, or that the backup lacks,** though their rounds are forgotten too. Nor does it warn of a spent poem that's on the backup's set list.
- If the saved notebook can't be read, the page opens with the sample, and sets that text aside. Every screen warns of it, through changes, restores and reloads, and offers it to download exactly as it was saved, until the coach discards it. Text that an earlier visit set aside is offered too, but **if it happens twice, only the later text is kept.** If there's no room to set it aside, it stays where it is, and the page says that changes aren't being saved.
- Discarding that text can't be undone, and leaves the team on screen as it is. It's proved that the page asks first. That nothing else erases the latest text is only tested.
- **Reload any tab that has been open since before the page had tournaments or fractions.** When it saves, such a page drops the tournament, or rounds each run up for good, though it counts the same runs as over.

### Another tab

All the tabs of a browser share one notebook. So do two copies of the page on one site, even from different folders.

**Proved:** A change is refused if another tab has altered what the coach saw, in just the ways below. That the page then says so, and how the titles and names in a round are compared, are only tested.

- A button or a form for a poem or a poet needs the same id, and the same title or name. A round that shows "A deleted poem" has no title, so it's taken back by its id alone.
- A form never overwrites what she hasn't seen. Saving the rules needs all of them to be unchanged. Saving a poem needs all of it but its runs, and each picked performer under the same id and name. Deleting a poem needs all of it, including its runs.
- *New bout*, *Next bout*, *May be repeated* and *End the tournament* need the rounds that they're about to be unchanged, down to the titles and names. So *New bout* frees no poem that she wasn't asked about. *Next bout* also needs the same bout number and open rounds, and *End the tournament* the same switches and holds.
- A restore needs its warning to be up to date.

What's open on screen follows the other tab:

- A poem's closer look or its rehearsals close, with no message, if the poem is deleted, replaced or retitled. A time that wasn't recorded yet is dropped. Other changes leave a rehearsal open, and the closer look also closes if its poem can't go on.
- A picked performer who is removed, replaced or renamed leaves the field, and the form says so. It keeps the rest, and can't be saved until the coach changes the performers.
- A restore's warning is kept up to date.
- A dialog that has closed stays closed until the coach opens it.

### Undo, dialogs and phones

- Undo takes back up to 100 changes to the team, the bout or the tournament, until you reload or make one in another tab.
- A dialog asks before Escape or a reload loses what's in it, and so does a rehearsal's *Done*. Cancel doesn't ask.
- On a phone, the set list has two rounds to a line, and cuts a title short after two lines. At 390 by 800, with five poets and no warning, the first card's title, count and flag show without scrolling in each of four rounds. That's tested with a title of two lines and names that take three rows, and longer ones could push the flag out of view.

### Speed

Speed was only measured by hand, in Chromium on a desktop-class machine. Under the usual rules, weighing 60 poems took 0.05 s, even with 200 earlier bouts, and 200 poems took 0.3 s. Six rounds that could barely be filled from 60 group pieces by eight poets took 1.7 s, or 2.2 s when nearly every choice needed a held poem. The slowest team that was tried took 15 s: six rounds from 60 five-poet pieces by nine poets, with three appearances each.

## The code

    stet test       # runs the tests, a few of them in Chromium
    stet prove      # proves the claims
    stet release    # writes the site to site/dist

It's all in site/src, with tests and styles beside the files that they belong to.

- model/ has the rules as plain types and functions, with their claims. Start at choices.stet, which works out what the *Bout* screen offers. notebook.stet changes the team and the bout, and notebook/ has backups and tournaments.
- state.stet saves the notebook and keeps Undo, unread.stet looks after text that can't be read, and views/ draws the screens. The page tests share their steps in views/helpers.tests.
- Before you add a button, read model/seen.stet, which says how a change guards against another tab.
- The spec functions, such as `Bout.permits`, the slow models, the old reader in timing.tests and the apostrophes in team.tests all say things a second time on purpose. Keep them apart from the code that they check.

The page uses Stet's look, icons, avatars, data table, dialogs, tabs, toasts, tooltips, MultiSelect, file button and undo history. It leaves out menus, since no row has more than four buttons and each should take one tap, and shortcuts, since it's meant for a phone in one hand. The restore question has a dialog of its own, since `dialog.confirm` can't show a warning that stands out or changes. Moods are checkboxes and not a MultiSelect, since all seven fit in view.
