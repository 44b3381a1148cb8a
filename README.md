# The Next Slam Poem

A backstage finder for a poetry slam coach, who has a minute between rounds to pick what goes on next. It runs in the browser, with no server, and opens without a signal after the first visit.

- **Bout.** Tap anyone who's away, and then the mood that the room needs. Each poem that can go on shows how often it ran over in rehearsal, which poems it would rule out, and what it leaves for later. Tap one to see the reasons and a way to finish the bout, and to mark it performed. *Edit rules* sets the time limit, the rounds and the appearances.
- **Poems.** Add solos and group pieces. Type their rehearsal times, or use the stopwatch.
- **Team.** Add poets, and download a backup to keep or to move to your phone.

The first visit has a sample team, one round into a bout. Tap *Fierce* to see why its most punctual poem is the wrong one. Undo takes back any change, until you reload or make one in another tab.

It's written in Stet, whose pages are experimental. It has only been tried in Chromium.

    stet run --watch    # serves the page
    stet test           # runs the tests, a few of them in Chromium
    stet prove          # proves the claims
    stet release        # writes the site to site/dist

## The rules that it keeps

These are **proved** of `list_choices`, which makes the list that the Bout screen draws from. They hold for every team, bout and setting of the rules, whenever that function returns.

1. **No poem is offered twice in a bout, or with an absent performer.** Every poem that the rules do allow is offered.
2. **A choice is a dead end exactly when the remaining rounds couldn't be filled after it.** Every other choice comes with a lineup that fills them within the rules.
3. **Overtime counts come exactly from the recorded rehearsals.** A count is the number of runs that were longer than the limit plus the grace, out of all the runs.
4. **A choice lists every other poem that the rules would stop allowing.**

"The rules" means `Bout.permits`. That shares a few one-line helpers with the code, which count the appearances, solos and rounds that are used or left. Those helpers are only tested.

So is all of this:

- Which poems a choice would turn into dead ends, which also count as ruled out, and which it leaves. Those, and the helpers above, are compared on random bouts with a slow model that tries every order of every poem.
- What the page draws, including the dead-end flag, the charts and the reasons. Page tests read them back against answers that were worked out by hand.
- The mood and risk filters, the order of the poems, reading a typed time, the stopwatch, the forms, Undo, saving, backups, and two tabs at once.

Speed was only measured by hand, in Chromium on a desktop-class machine. Weighing every choice took under 0.1 s for teams of up to 60 poems, and 0.7 s for 100 poems under the hardest rules that were tried.

## Where the brief was silent

- A run is over only once it passes the limit *and* the grace, so 3:10 is safe by default and 3:11 isn't. Set the grace to 0 to count from the limit. The stopwatch rounds its tenths up.
- A poem that was never timed isn't taken to be safe, so *Mostly under* and *Never over* both hide it.
- The rules cover up to six rounds, each poet's appearances and solos, and the fewest and most group pieces. A group piece is an appearance for everyone in it. There are no rules about order, so a poet may go on twice in a row.
- A dead end is flagged, and can still be marked. A poem that breaks a rule can't be.
- Looking ahead assumes that whoever is away stays away, and uses poems of any mood and risk. Absences carry over to a new bout.
- Changing the rules or recasting a poem doesn't rewrite the rounds that have been performed.
- No two poems share a title, and one that's on the set list can't be deleted, since either could get a poem offered twice. A poet can't be removed while they're in a poem.
- There are seven moods, which can't be edited.

## The code

In site/src, model/ has the rules as plain types and functions, with their claims. Start at choices.stet. state.stet saves the coach's notebook and keeps Undo, and views/ draws it. Tests and styles are beside the files that they belong to.

The page uses Stet's look, icons, avatars, data table, dialogs, tabs, toasts, tooltips, MultiSelect, file button and undo history. It leaves out menus, since no row has more than three buttons and each should take one tap, and shortcuts, since it's meant for a phone in one hand. Moods are checkboxes and not a MultiSelect, since all seven fit in view.
