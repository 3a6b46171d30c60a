// Turns the browser's pointer events into presses and moves on the mat.
import page
import ../play/game { Game }
import ../play/grip { Pointer }
import ../rules/piece { Kind }

const mouse_slack_pixels = 4.0
const finger_slack_pixels = 9.0

// A piece from the tray is held this many slacks above a finger, so that the finger can't hide it.
const finger_lift_in_slacks = 5.0

fn pointer_of(event: PointerEvent, game: Game) -> Pointer? {
  box = try page.rect("#mat")
  pixels = if event.touch { finger_slack_pixels } else { mouse_slack_pixels }
  Pointer {
    id: event.id,
    spot: game.mat.spot_at(
      (event.client_x - box.x) / box.width,
      (event.client_y - box.y) / box.height,
    ),
    slack: pixels * game.mat.side / box.width,
  }
}

pub fn press_mat(edit game: Game, event: PointerEvent) {
  if event.button != 0 { return }
  pointer = pointer_of(event, game) else return
  grip.press_mat(edit game, pointer)
}

pub fn press_pile(edit game: Game, kind: Kind, event: PointerEvent) {
  if event.button != 0 { return }
  pointer = pointer_of(event, game) else return
  lift = if event.touch { finger_lift_in_slacks * pointer.slack } else { 0.0 }
  grip.press_pile(edit game, kind, pointer, lift)
}

pub fn move(edit game: Game, event: PointerEvent) {
  if game.grip is none { return }
  pointer = pointer_of(event, game) else return
  grip.move(edit game, pointer)
}
