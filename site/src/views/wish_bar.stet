// The buttons that narrow the choices.
import ../model/poem { Mood }
import ../model/wish { Caution, Wish }
import ../state

pub view MoodPicker(edit wish: Wish) {
  <div class="mood-picker" role="group" aria-label="Mood">
    <MoodButton mood={none} wish={edit @wish}/>
    for mood in Mood.all { <MoodButton mood={mood} wish={edit @wish}/> }
  </div>
}

// Its number is how many poems a tap on it would show.
view MoodButton(mood: Mood?, edit wish: Wish) {
  live label = mood?.label else "Any"
  live count = state.choices.count(choice => Wish { ..@wish, mood }.is_met_by(choice))

  <button
    class="plain mood-{mood?.name else "any"}"
    class.no-poems={@count == 0}
    aria-label={@label}
    aria-description={@count.with_noun("poem", "poems")}
    aria-pressed={@wish.mood == mood}
    on.click={@wish.mood = mood}
  >
    <span>{@label}</span>
    <small>"{@count}"</small>
  </button>
}

pub view CautionPicker(edit caution: Caution) {
  <div class="segmented" role="group" aria-label="Overtime risk">
    for level in Caution.all {
      <button aria-pressed={@caution == level} data-tip={level.meaning} on.click={@caution = level}>
        {level.label}
      </button>
    }
  </div>
}
