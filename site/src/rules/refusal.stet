// Why the tank said no. An action that fails with one of these has changed nothing.

pub table Refusal  | words: Str {
  gone_before_care | "That snail has left the tank, so nothing changed."
  already_grown    | "That snail is already grown, so nothing changed."
  parent_gone      | "That egg can't hatch, since one of its parents has left the tank."
  out_of_ids       | "That egg can't hatch, since the tank has no names left to give."
  gone_before_plan | "That snail has left the tank."
  out_of_changes   | "This tank has no room to record another change of plan."
}
