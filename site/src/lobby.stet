// The ways into a shift: picking it, following a link to it, and coming back to it.
import router
import widgets/dialog
import ./checker
import ./last_played
import ./made/link
import ./made/wording
import ./my_shifts { Entry }
import ./pick { Pick }
import ./play

// The made shift that was last picked, until it has been checked again.
var returning_to = my_shifts.design_named(last_played.saved_name())

pub var is_editing = false

// Why the link that was opened can't be played.
pub var link_trouble: Text? = none

live has_link = router.fragment().starts_with(link.opening)

// While this is true, the game in hand is only a stand-in.
pub live is_checking = @has_link or @returning_to is not none
pub live shows_game = not @is_checking and not @is_editing

pub fn enter(pick: Pick) {
  if pick is :made(made) { my_shifts.add_or_rename(made) }
  last_played.remember(pick)
  play.go_to(pick)
  @returning_to = none
  close_editor()
  drop_link()
}

pub fn open_editor() {
  @is_editing = true
  drop_link()
}

// On a phone, the editor may have been scrolled a long way down.
pub fn close_editor() {
  if @is_editing { Window.scroll("html", 0, 0) }
  @is_editing = false
}

pub action ask_to_remove(entry: Entry) {
  skip if running

  is_sure = await dialog.confirm(
    if entry.design is some(design) { "Remove “{design.title}”?" } else { "Remove this entry?" },
    detail: "Its stars and its kept game will be deleted.",
    accept: "Remove",
    is_destructive: true,
  )
  if not is_sure { return }
  my_shifts.remove(entry.name)
  if @returning_to?.puzzle == entry.design?.puzzle { @returning_to = none }
  if play.current.saved_name() == entry.name { play.go_to(:numbered(0)) }
}

pub fn dismiss_trouble() { @link_trouble = none }

// This saves nothing, since the page may have been opened by a bad link.
task come_back {
  run while @returning_to is not none

  design = @returning_to else return
  await checker.search(design.puzzle)
  if checker.verdict(design) is :fit(made) { play.go_to(:made(made)) }
  @returning_to = none
}

task follow_link {
  run while @has_link
  restart on router.fragment()

  close_editor()
  @link_trouble = none
  @link_trouble = match link.read(router.fragment()) {
    :cut_short => "It has been cut short. Ask for the whole of it."
    :unreadable => "It can't be read as a shift."
    :design(design) => {
      await checker.search(design.puzzle)
      verdict = checker.verdict(design)
      if verdict is :fit(made) { return enter(:made(made)) }
      wording.sentences(verdict, design.puzzle).join(" ")
    }
  }

  drop_link()
}

// A link that stayed in the address would be followed again at every reload.
fn drop_link() {
  if not @has_link { return }
  router.replace(Href.on_this_site(router.url.cut('#').0) else "/")
}
