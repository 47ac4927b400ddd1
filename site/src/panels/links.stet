// What the player sees of links.
import widgets/dialog
import ../lobby

pub view Checking() {
  <main class="checking">
    <span class="spinner"></span>
    <p role="status">"Checking the shift, and working out its par…"</p>
  </main>
}

pub view LinkTrouble() {
  reason = lobby.link_trouble else return

  <dialog.Dialog class="notice" aria-label="Bad link" on.close={lobby.dismiss_trouble()}>
    <h2>"That link can't be played"</h2>
    <p>{reason}</p>
    <footer><button class="primary" on.click={lobby.dismiss_trouble()}>"OK"</button></footer>
  </dialog.Dialog>
}
