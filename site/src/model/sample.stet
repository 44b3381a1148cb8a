// A made-up team for the first visit. It's one round into a bout, with a poet away, and its most
// tempting poem is already a dead end.
import ./notebook { Notebook }
import ./poem { Mood }
import ./team { Details, Poet, Team }
import ./timing { RunTime }

pub fn sample_notebook() -> Notebook {
  build() catch _ { panic("the sample breaks a rule") }
}

fn build() -> Notebook {
  var team = Team()
  imani = team.add_poet("Imani")
  dev = team.add_poet("Dev")
  rosa = team.add_poet("Rosa")
  theo = team.add_poet("Theo")
  june = team.add_poet("June")

  add(
    edit team,
    "Group Chat, 3 A.M.",
    "Is anyone up, or is it just the moon typing",
    [imani, dev, theo],
    [:funny, :strange],
    [176, 183, 179, 174],
  )
  add(
    edit team,
    "Fire Drill",
    "We learned to line up before we learned to read",
    [imani, dev, rosa, theo],
    [:fierce, :political],
    [186, 181, 177, 175, 178, 174],
  )
  add(
    edit team,
    "Two Truths and a Landlord",
    "The heat works. The check is in the mail",
    [dev, rosa],
    [:funny, :political],
    [198, 188, 182, 177, 179],
  )
  add(
    edit team,
    "Duet for One Umbrella",
    "You always take the wet shoulder",
    [imani, theo],
    [:tender, :joyful],
    [165, 171, 168, 170],
  )
  add(
    edit team,
    "Call and Response",
    "When I say alive, you say still",
    [rosa, june],
    [:fierce, :joyful],
    [172, 180, 176],
  )
  add(
    edit team,
    "Say My Whole Name",
    "It has four syllables and you will use them all",
    [imani],
    [:fierce, :political],
    [204, 195, 189, 184, 178, 186, 176],
  )
  add(
    edit team,
    "Hot Comb Gospel",
    "On Saturdays the kitchen was a church",
    [imani],
    [:tender, :joyful],
    [174, 169, 182, 177, 172],
  )
  add(
    edit team,
    "Ode to My Father's Voicemail",
    "Hello. This is your father. That is all",
    [dev],
    [:funny, :tender],
    [168, 175, 171, 163, 178, 170],
  )
  add(
    edit team,
    "Random Screening",
    "I have won this lottery eleven times",
    [dev],
    [:fierce, :political],
    [185, 194, 188, 199, 203],
  )
  add(
    edit team,
    "What the River Kept",
    "One shoe, the good spoons, the month of May",
    [rosa],
    [:tender, :grieving],
    [212, 201, 188, 197, 186, 194],
  )
  add(
    edit team,
    "Abuela Reviews the Afterlife",
    "Three stars. Nobody here eats",
    [rosa],
    [:funny, :grieving],
    [179, 193, 184, 176, 181, 175],
  )
  add(
    edit team,
    "The Moth Explains Himself",
    "In my defense, it looked like a door",
    [theo],
    [:tender, :strange],
    [],
  )
  add(
    edit team,
    "Inventory of My Brother's Room",
    "Item: one alarm clock, still set",
    [theo],
    [:grieving],
    [187, 190, 183],
  )
  add(
    edit team,
    "Self-Portrait as Vending Machine",
    "Everything you want is right behind the glass",
    [june],
    [:funny, :strange],
    [158, 166, 161],
  )

  var notebook = Notebook { ..Notebook.blank(), team }
  notebook.set_present(june, false)
  notebook.perform(team.poems[0])
  notebook
}

fn add(
  edit team: Team,
  title: Str,
  first_line: Str,
  cast: [Poet],
  moods: [Mood],
  rehearsals: [RunTime],
) {
  team.add_poem(Details { title, first_line, cast, moods }, rehearsals)
}
