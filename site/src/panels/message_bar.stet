// The strip under the map, in the game and in the editor.
import icons { Icon }
import ../story { Message }

// The children are its controls.
pub view MessageBar(message: Message, children: view()) {
  <div class="message-bar tone-{message.tone.name}">
    <p class="message" role="status">
      <strong>{message.headline}</strong>
      <span>{message.detail}</span>
    </p>
    <div class="controls" role="group" aria-label="Controls">children()</div>
  </div>
}

pub view UndoAndRedo(can_undo: Bool, can_redo: Bool, urges_undo: Bool = false, on.undo, on.redo) {
  <button class.primary={urges_undo} disabled={not can_undo} on.click={on.undo()}>
    <Icon name={icons.undo_2}/>"Undo"
  </button>
  <button disabled={not can_redo} on.click={on.redo()}><Icon name={icons.redo_2}/>"Redo"</button>
}
