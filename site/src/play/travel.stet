// Going from pond to pond. The address says which is open, so Back and bookmarks both work.
import browser
import router
import widgets/toasts
import ../levels/made { Made }
import ../levels/place { Place }
import ../levels/wild { Weather }
import ./bench
import ./last_shown
import ./mine
import ./progress
import ./session

pub const workshop_link: Href = "?workshop"

pub live is_in_workshop = router.query("workshop") is not none

live first_unsolved = Place.drawn(progress.first_unsolved else 1)

// Where the workshop leads back to.
pub live play_link = link_to(last_shown.place else @first_unsolved)

// Coming from the workshop opens a pond afresh, even if it's the one that was last on show.
var was_in_workshop = false

task follow_address {
  restart on router.url

  if @is_in_workshop {
    @was_in_workshop = true
    return
  }

  code = router.query("pond") else ""
  if Place.parse(code) is some(place) {
    if place != session.place or @was_in_workshop { session.open(place) }
    @was_in_workshop = false
    last_shown.remember(place)
  } else {
    if not code.is_empty() { toasts.show("That link names no pond, so here is another.") }
    router.replace(link_to(@first_unsolved))
  }
}

// Back can wake this page as it was, after the tab has loaded others that showed other ponds.
task catch_up_on_waking {
  loop {
    await Window.wait_for(["pageshow"])
    if @is_in_workshop { last_shown.read_again() } else { last_shown.remember(session.place) }
  }
}

pub fn link_to(place: Place) -> Href { "?pond={place.code()}" }

pub fn is_showing(place: Place) -> Bool { place == session.place and not @is_in_workshop }

pub fn go_wild(weather: Weather) {
  router.push(link_to(:wild(weather, Random.below(1_000_000))))
}

pub fn go_to_edit(made: Made) {
  bench.replace_with(made.draft)
  if not @is_in_workshop { router.push(workshop_link) }
}

pub fn finish_draft() {
  made = Made.finish(bench.draft) else return
  mine.put_first(made)
  router.push(link_to(:made(made)))
}

pub fn go_to_next() {
  match session.place {
    :drawn(number) => go_to_unsolved(progress.next_unsolved_after(number))
    :made(_) => go_to_unsolved(progress.first_unsolved)
    :wild(weather, _) => go_wild(weather)
  }
}

// Once all of the drawn ponds are solved, there's still wild water.
fn go_to_unsolved(unsolved: Int?) {
  if unsolved is some(number) { router.push(link_to(:drawn(number))) } else { go_wild(:gust) }
}

pub action copy_link() {
  skip if running

  if await Clipboard.write(window.location.href) {
    toasts.show("The link to this pond is copied.", kind: :success)
  } else {
    toasts.show("This browser wouldn't copy the link, but it's in the address bar.")
  }
}
