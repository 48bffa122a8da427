import widgets/list_keys

// Moves the focus along a row of sounds, for an arrow key, Home or End. The sounds' ids are
// `id_prefix` and their positions.
pub fn move_focus(event: KeyEvent, id_prefix: Str, from: Size, count: Size) {
  if event.alt or event.ctrl or event.meta { return }
  move = list_keys.move_for(event.key, :row) else return
  at = list_keys.item_after(move, from, count, :stop, _ => true) else return
  event.prevent_default()
  Window.focus("{id_prefix}{at}")
}
