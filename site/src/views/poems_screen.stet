// The whole repertoire, as a table to search and sort.
import fields
import icons { Icon }
import extra/data_table { DataTable }
import ../model/poem { Poem }
import ../model/team { Team }
import ../model/timing { Overtime, count_overtime }
import ../state
import ../wording { cast_names }
import ./forms { IconButton }
import ./holds { HeldLabel }
import ./moods { MoodTags }
import ./poem_dialog { PoemDialog }
import ./rehearsal_dialog { RehearsalDialog }
import ./spotlight { EmptyStage }
import ./timings { Timings }

// The table searches and sorts by these fields, whatever its cells draw.
data PoemRow {
  title: Text,
  cast: Text,
  moods: Text,
  safety_rank: Int,
  overtime: Overtime,
  poem: Poem,
}

pub PoemRow is fields.Fields

fn poem_rows(team: Team, cutoff: Int) -> List<PoemRow> {
  var rows = List<PoemRow>()
  for safety_rank, poem in team.safest_first(cutoff) {
    rows.push(PoemRow {
      title: poem.title,
      cast: cast_names(team, poem.cast),
      moods: poem.moods.map(mood => "{mood.label}").join(" "),
      safety_rank,
      overtime: count_overtime(poem.rehearsals, cutoff),
      poem,
    })
  }

  rows
}

// What the open dialog is for.
type Errand = add | revise(Poem) | rehearse(Poem)

pub view PoemsScreen() {
  var errand: Errand? = none
  live rows = poem_rows(state.team, state.bout.rules.cutoff())
  live columns = [
    data_table.column("title", "Poem", cell_class: "wrap", also_shows: ["poem.first_line"]),
    data_table.column("cast", "Performers", cell_class: "wrap"),
    data_table.column("moods", "Moods"),
    data_table.column("safety_rank", "Overtime", cell_class: "timing-cell", searchable: false),
    data_table.actions_column("Actions", width: if state.is_in_tournament { 176 } else { 140 }),
  ]
  live table = data_table.table(@rows, row => "{Int(row.poem.id)}", @columns, default_sort: "title")

  // If another tab deletes or replaces the poem that's open, it mustn't spring open again later.
  task forget_lost_poem {
    run while @errand is some(:rehearse(seen)) and state.team.recognize(seen) is none

    @errand = none
  }

  if state.team.poets.is_empty() {
    <EmptyStage/>
  } else {
    <section class="stack">
      <header>
        <hgroup>
          <p class="eyebrow">{state.team.poems.size.with_noun("poem", "poems")}</p>
          <h2>"The repertoire"</h2>
        </hgroup>
        <button class="primary" on.click={@errand = :add}>
          <Icon name={icons.plus}/>"Add a poem"
        </button>
      </header>
      <DataTable table={@table} label="Repertoire" empty="No poems yet.">
        view cell(row, field) {
          <PoemCell row={row} field={field} on.start={@errand = value}/>
        }
      </DataTable>
    </section>
  }

  // A form keeps what was typed even if another tab takes away the last poet.
  match @errand {
    some(:add) => <PoemDialog key="new" poem={none} on.close={@errand = none}/>
    some(:revise(poem)) => <PoemDialog key={poem.id} poem={poem} on.close={@errand = none}/>
    some(:rehearse(seen)) => if state.team.recognize(seen) is some(poem) {
      <RehearsalDialog key={poem.id} poem={poem} on.close={@errand = none}/>
    }
    none => {}
  }
}

view PoemCell(row: PoemRow, field: Str, on.start: Errand) {
  live is_held = state.notebook.held().has(row.poem.id)

  match field {
    "title" => <p class="title">
      <span class="tags"><b>{row.title}</b><HeldLabel poem={row.poem}/></span>
      <small>{row.poem.first_line}</small>
    </p>
    "cast" => <span class="cast">{row.cast}</span>
    "moods" => <MoodTags moods={row.poem.moods}/>
    "actions" => <div class="actions">
      if state.is_in_tournament {
        <IconButton
          icon={if @is_held { icons.bookmark_off } else { icons.bookmark }}
          verb={if @is_held { "Release" } else { "Hold" }}
          subject={row.title}
          on.click={state.set_held(row.poem, not @is_held)}
        />
      }
      <IconButton
        icon={icons.timer}
        verb="Rehearse"
        subject={row.title}
        on.click={on.start(:rehearse(row.poem))}
      />
      <IconButton
        icon={icons.pencil}
        verb="Edit"
        subject={row.title}
        on.click={on.start(:revise(row.poem))}
      />
      <IconButton
        icon={icons.trash_2}
        verb="Delete"
        subject={row.title}
        on.click={state.delete_poem(row.poem)}
      />
    </div>
    else => <Timings
      overtime={row.overtime}
      rehearsals={row.poem.rehearsals}
      rules={state.bout.rules}
    />
  }
}
