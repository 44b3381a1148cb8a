// Why a change to the notebook is refused.

// A form shows the message. A button has its own, in state.stet.
pub table Refusal | message: Str {
  no_name         | "Type the poet's name."
  name_taken      | "There's already a poet with that name."
  no_title        | "Give the poem a title."
  title_taken     | "There's already a poem with that title."
  no_cast         | "Choose who performs it."
  poet_needed     | "That poet is still in a poem."
  poet_performed  | "That poet is on this bout's set list."
  poet_competed   | "That poet performed in an earlier bout."
  poet_gone       | "That poet has been removed from the team."
  poem_gone       | "That poem has been deleted."
  out_of_date     | "This was changed in another tab. Cancel, and open it again."
}

// The rules don't allow it. The page doesn't offer such a change, so only another tab leads here.
pub data NotAllowed {}
