// The whole repertoire, as a table to search and sort.
import fields
import extra/data_table { DataTable }
import ../model/poem { Poem }
import ../model/team { Team }
import ../model/timing { Overtime, count_overtime }
import ../state
import ./moods { MoodTags }
import ./timings { Timings }
import ./wording { cast_names }

// The table searches and sorts by these fields, whatever its cells draw.
data PoemRow {
  title: Text,
  cast: Text,
  moods: Text,
  safety_rank: Int,
  overtime: Overtime,
  poem: Poem,
}

pub PoemRow is fields.Fields

fn poem_rows(team: Team, cutoff: Int) -> List<PoemRow> {
  var rows = List<PoemRow>()
  for safety_rank, poem in team.safest_first(cutoff) {
    rows.push(PoemRow {
      title: poem.title,
      cast: cast_names(team, poem.cast),
      moods: poem.moods.map(mood => "{mood.label}").join(" "),
      safety_rank,
      overtime: count_overtime(poem.rehearsals, cutoff),
      poem,
    })
  }

  rows
}

pub view PoemsScreen() {
  live rows = poem_rows(state.team, state.bout.rules.cutoff())
  live columns = [
    data_table.column("title", "Poem", cell_class: "wrap", also_shows: ["poem.first_line"]),
    data_table.column("cast", "Performers", cell_class: "wrap"),
    data_table.column("moods", "Moods"),
    data_table.column("safety_rank", "Overtime", searchable: false),
  ]
  live table = data_table.table(@rows, row => "{Int(row.poem.id)}", @columns, default_sort: "title")

  <section class="stack">
    <header>
      <hgroup>
        <p class="eyebrow">{state.team.poems.size.with_noun("poem", "poems")}</p>
        <h2>"The repertoire"</h2>
      </hgroup>
    </header>
    <DataTable table={@table} label="Repertoire" empty="No poems yet.">
      view cell(row, field) { <PoemCell row={row} field={field}/> }
    </DataTable>
  </section>
}

view PoemCell(row: PoemRow, field: Str) {
  match field {
    "title" => <p class="title"><b>{row.title}</b><small>{row.poem.first_line}</small></p>
    "cast" => <span class="cast">{row.cast}</span>
    "moods" => <MoodTags moods={row.poem.moods}/>
    else => <Timings
      overtime={row.overtime}
      rehearsals={row.poem.rehearsals}
      rules={state.bout.rules}
    />
  }
}
