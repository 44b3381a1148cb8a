// One poem that could go on next, with all that a coach needs to judge it at a glance.
import icons { Icon }
import ../model/choices { Choice }
import ../state
import ../wording { cast_names, joined, remaining_rounds }
import ./holds { HeldLabel }
import ./moods { MoodTags }
import ./timings { Timings }

// A card names this many of the poems that it rules out, and the closer look has them all.
const titles_shown = 6

pub view ChoiceCard(choice: Choice, on.open) {
  <li class="choice" class.dead-end={choice.is_dead_end()}>
    <header>
      <div class="tags"><MoodTags moods={choice.poem.moods}/><HeldLabel poem={choice.poem}/></div>
      <h3><button class="plain" on.click={on.open()}>{choice.poem.title}</button></h3>
      <p class="cast">
        <Icon name={if choice.poem.cast.size == 1 { icons.user } else { icons.users }}/>
        {cast_names(state.team, choice.poem.cast)}
      </p>
    </header>
    <Timings
      overtime={choice.overtime}
      rehearsals={choice.poem.rehearsals}
      rules={state.bout.rules}
    />
    <footer>
      if choice.next.rounds_left() == 0 {
        <p class="leaves">"Closes the bout."</p>
      } else {
        <Cost choice={choice}/>
      }
    </footer>
  </li>
}

view Cost(choice: Choice) {
  live lost = choice.bars + choice.strands
  live lost_moods = choice.moods_lost().map(mood => "{mood.name}")

  <Flag choice={choice}/>
  <p class="rules-out">
    if @lost.is_empty() {
      <b>"Rules out nothing"</b>
    } else {
      <b>"Rules out {@lost.size}: "</b>
      {@lost.first_items(titles_shown).map(poem => poem.title).join(" · ")}
      if @lost.size > titles_shown { " · and {@lost.size - titles_shown} more" }
    }
  </p>
  if not choice.is_dead_end() {
    <p class="leaves">
      <b>"Leaves {choice.leaves.size.with_noun("poem", "poems")}"</b>
      " for {remaining_rounds(choice.next)}"
      if not @lost_moods.is_empty() { ", but " <em>"nothing {joined(@lost_moods, "or")}"</em> }
    </p>
  }
}

pub view Flag(choice: Choice) {
  live rounds = remaining_rounds(choice.next)

  if choice.is_dead_end() {
    <p class="flag">
      <Icon name={icons.octagon_alert}/>
      <span><strong>"Dead end. "</strong>"Leaves no way to fill {@rounds}."</span>
    </p>
  } else if choice.needs_held {
    <p class="flag needs-held">
      <Icon name={icons.bookmark}/>
      <span><strong>"Needs a held poem"</strong>" to fill {@rounds}."</span>
    </p>
  }
}
