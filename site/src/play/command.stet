// What a player can ask for, by a key or a button.
pub type Command =
  | turn
  | turn_back
  | flip
  | split
  | merge
  | place
  | put_back
  | left
  | right
  | up
  | down
  | select_next
  | deselect
  | undo
  | redo
  | start_over
  | hint
