// The whole game can be played from the keyboard.
import widgets/shortcuts { Command }
import ./chalking
import ./flow
import ./game
import ./picking { Side }
import ./revealing

pub type Order =
  | move_lamp(right: Int, up: Int)
  | move_eye(right: Int, up: Int)
  | point(Side)
  | chalk
  | rub_out
  | switch_on
  | skip
  | change_view

const stride = 4

pub const commands: List<Command<Order>> = [
  Command { id: :move_eye(-stride, 0), label: "Look from the left", keys: "a" },
  Command { id: :move_eye(stride, 0), label: "Look from the right", keys: "d" },
  Command { id: :move_eye(0, stride), label: "Look from higher", keys: "w" },
  Command { id: :move_eye(0, -stride), label: "Look from lower", keys: "s" },
  Command { id: :move_eye(-1, 0), label: "Look 1 cm left", keys: "shift+a" },
  Command { id: :move_eye(1, 0), label: "Look 1 cm right", keys: "shift+d" },
  Command { id: :move_eye(0, 1), label: "Look 1 cm higher", keys: "shift+w" },
  Command { id: :move_eye(0, -1), label: "Look 1 cm lower", keys: "shift+s" },
  Command { id: :move_lamp(-1, 0), label: "Slide the lamp left", keys: "left" },
  Command { id: :move_lamp(1, 0), label: "Slide the lamp right", keys: "right" },
  Command { id: :move_lamp(0, 1), label: "Raise the lamp", keys: "up" },
  Command { id: :move_lamp(0, -1), label: "Lower the lamp", keys: "down" },
  Command { id: :point(:left), label: "Step to the piece on the left", keys: "q" },
  Command { id: :point(:right), label: "Step to the piece on the right", keys: "e" },
  Command { id: :chalk, label: "Chalk it, or rub it out", keys: "c" },
  Command { id: :rub_out, label: "Rub out all the chalk", keys: "r" },
  Command { id: :switch_on, label: "Switch on the lamp", keys: "l" },
  Command { id: :skip, label: "Skip the reveal", keys: "escape" },
  Command { id: :change_view, label: "Studio, or through the lamp", keys: "v" },
]

var listener = shortcuts.Listener()

// A key that gives no Latin letter, as on a Cyrillic layout, stands for the one that English has
// in its place. A name such as "ArrowLeft" has Latin letters too, so that key keeps its meaning.
fn in_latin(event: KeyEvent) -> KeyEvent {
  letter = event.code.strip_prefix("Key") else return event
  if event.key != "Dead" and event.key.chars.any(is_latin) { return event }
  KeyEvent { ..event, key: letter.lower_ascii() }
}

fn is_latin(char: Char) -> Bool {
  char is 'a'..='z' | 'A'..='Z' | 'À'..='Ö' | 'Ø'..='ö' | 'ø'..='ʯ' | 'Ḁ'..='ỿ'
}

pub fn press(event: KeyEvent) {
  // At the curtain call the arrows are left to scroll the page.
  if game.phase is :bowing { return }
  order = @listener.press(in_latin(event), commands) else return

  // A tap moves the lamp by a centimeter, so that every spot can be reached.
  lamp_stride = if event.repeat { stride } else { 1 }
  match order {
    :move_lamp(right, up) => game.move_lamp(right * lamp_stride, up * lamp_stride)
    :move_eye(right, up) => game.move_eye(right, up)
    :point(side) => chalking.point_to_next(side)
    :chalk => if not event.repeat and chalking.pointed is some(piece) { chalking.toggle(piece) }
    :rub_out => chalking.rub_out()
    :switch_on => flow.switch_on()
    :skip => revealing.skip()
    :change_view => if not event.repeat { game.look_through_lamp(not game.is_through_lamp) }
  }
}
