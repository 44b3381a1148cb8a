// Why a change to the notebook is refused.

// A form shows the message. A button has its own, in state.stet. A poem or a poet is unrecognized
// if it has been removed, or has another title or name now.
pub table Refusal   | message: Str {
  no_name           | "Type the poet's name."
  name_taken        | "There's already a poet with that name."
  no_title          | "Give the poem a title."
  title_taken       | "There's already a poem with that title."
  no_cast           | "Choose who performs it."
  poet_unrecognized | "That poet has been removed from the team."
  poem_unrecognized | "That poem has been deleted."
  out_of_date       | "This was changed in another tab. Cancel, and open it again."
}

// The rules don't allow it. The page doesn't offer such a change, so only another tab leads here.
pub data NotAllowed {}

// Why a poem can't be deleted. If a performed one were entered again, it could be offered twice.
pub type PoemInUse = in_earlier_bout(number: Int) | on_set_list

// Why a poet can't be removed. One who had performed could be added again, with fresh appearances.
pub type PoetInUse = in_earlier_bout(number: Int) | on_set_list | in_poems(titles: List<Text>)
