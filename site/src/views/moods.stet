// A poem's moods, to read and to choose.
import ../model/poem { Mood }

pub view MoodTags(moods: [Mood]) {
  <span class="moods">
    for mood in Mood.all if moods.has(mood) {
      <span class="mood mood-{mood.name}">{mood.label}</span>
    }
  </span>
}

pub view MoodChecks(edit moods: List<Mood>) {
  fn set(mood: Mood, is_on: Bool) {
    @moods = Mood.all.filter(other => if other == mood { is_on } else { @moods.has(other) })
  }

  <fieldset>
    <legend>"Moods"</legend>
    <div class="checks">
      for mood in Mood.all {
        <label class="mood-{mood.name}">
          <input type="checkbox" checked={@moods.has(mood)} on.change={set(mood, checked)}/>
          {mood.label}
        </label>
      }
    </div>
  </fieldset>
}
