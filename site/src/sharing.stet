// Links that carry a whole song, after the # of the address.
import browser
import router
import widgets/toasts
import ./link { read_link, write_link }
import ./player
import ./studio

pub action copy_link() {
  skip if running

  address = document.url
  (page_address, _) = address.cut('#')
  if await Clipboard.write("{page_address}#{write_link(studio.song)}") {
    toasts.show("Copied a link to this song.", kind: :success)
  } else {
    toasts.show("This browser wouldn't copy the link.", kind: :error)
  }
}

task open_link {
  run while studio.is_ready
  restart on router.url

  text = router.fragment()
  if text.is_empty() { return }
  if read_link(text) is some(song) {
    studio.try_out(song)
    player.jump_to(1)
    toasts.show("Opened a shared song. Change it, and it's kept in My songs.")
  } else {
    toasts.show("That link is damaged, or its conditions form a circle.", kind: :error)
  }

  // Otherwise a reload would open the link again, over any changes.
  router.replace("#")
}
