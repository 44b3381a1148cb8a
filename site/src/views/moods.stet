import ../model/poem { Mood }

pub view MoodTags(moods: [Mood]) {
  <span class="moods">
    for mood in moods { <span class="mood mood-{mood.name}">{mood.label}</span> }
  </span>
}
