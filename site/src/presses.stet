// A verdict changes what's under the pointer and the focus. So a press that merely repeats the last
// one would land on something that nobody has read yet.

pub fn is_single(click: PointerEvent) -> Bool { click.click_count <= 1 }

pub fn ignore_held_enter(key: KeyEvent) {
  if key.repeat and key.key == "Enter" { key.prevent_default() }
}
