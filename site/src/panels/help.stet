// The rules, for the player.
import icons { Icon }
import widgets/dialog
import widgets/shortcuts
import ../keys
import ../rules/stars

pub view Help(on.close) {
  <dialog.Dialog class="help" aria-label="How to play" on.close={on.close()}>
    <h2 tabindex="-1" autofocus>"How to play"</h2>
    <p>
      "Get everyone to their post in as few door changes as you can. Par is the fewest possible and earns three stars, and up to {stars.leeway} changes more earns two."
    </p>
    <ul class="rules">
      <Rule icon={icons.door_open} title="Interlocks">
        "Doors of one color are wired together, and only one of them can be open. Opening one slams the others, which costs nothing."
      </Rule>
      <Rule icon={icons.footprints} title="The crew">
        "After each change, everyone walks through the open doors to the room that's the fewest doors from their post, and waits there."
      </Rule>
      <Rule icon={icons.wind} title="Air">
        "A room with no air drains all that are connected to it, unless an air plant is connected too, and fills them. Nothing can fill a breach or the outdoors."
      </Rule>
      <Rule icon={icons.shirt} title="Suits">
        "A change that would leave someone in vacuum without a suit is refused. Walking through a suit room gets them one."
      </Rule>
      <Rule icon={icons.grip} title="Dust">
        "Dust gets into every room that's connected to a dusty one, and stays. It doesn't stick to people."
      </Rule>
      <Rule icon={icons.sprout} title="The greenhouse">
        "Dust or vacuum in here ruins the crop. Its doors all have to be shut when the shift ends."
      </Rule>
    </ul>
    <div class="key-list">
      <p>"Type a door's letter to open or shut it."</p>
      <shortcuts.Sheet commands={keys.general}/>
    </div>
    <footer><button class="primary" on.click={on.close()}>"Got it"</button></footer>
  </dialog.Dialog>
}

view Rule(icon: icons.Drawing, title: Str, children: view()) {
  <li><Icon name={icon}/><b>{title}</b><span>children()</span></li>
}
