// Why a move can't be made, in the words that the player sees.

pub table Refusal | message: Str {
  not_aboard      | "That room has already gone."
  keep_stays      | "The keep holds the balloon, and stays where it is."
  square_taken    | "That square is taken."
  in_midair       | "Nothing would hold it up there."
  no_shifts       | "You have no shifts left before this peak."
  no_use          | "That room has no use but to be there."
  not_working     | "That room isn't working."
  used_already    | "That room has been used for this peak."
  no_uses         | "You have no uses left before this peak."
  nothing_to_do   | "The rooms next door would gain nothing from it."
  none_stopped    | "No room has stopped."
  too_heavy       | "The castle is too heavy to clear this peak."
  lopsided        | "The castle leans too far for this weather."
  arrived         | "The voyage is over."
}
