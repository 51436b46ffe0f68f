// Which pond is on show. That follows from the address, so Back and bookmarks both work.
import router
import widgets/toasts
import ../levels/place { Place }
import ./last_shown
import ./progress

pub const workshop_link: Href = "?workshop"

pub fn link_to(place: Place) -> Href { "?pond={place.code()}" }

pub live is_in_workshop = router.query("workshop") is not none

live asked_for = router.query("pond") else ""
live named = Place.parse(@asked_for)
live first_unsolved = Place.drawn(progress.first_unsolved else 1)

// The pond that's on show, or in the workshop, the one that "Back to play" leads to.
pub live place = (if @is_in_workshop { last_shown.place } else { @named }) else @first_unsolved

pub fn is_showing(other: Place) -> Bool { other == @place and not @is_in_workshop }

task follow_address {
  run while not @is_in_workshop
  restart on router.url

  if @named is not none { return last_shown.remember(@place) }
  if not @asked_for.is_empty() { toasts.show("That link names no pond, so here is another.") }
  router.replace(link_to(@place))
}

// Back can wake this page as it was, after the tab has loaded others that showed other ponds.
task catch_up_on_waking {
  loop {
    await Window.wait_for(["pageshow"])
    if @is_in_workshop { last_shown.read_again() } else { last_shown.remember(@place) }
  }
}
