// Going from pond to pond, and sharing the way there.
import browser
import router
import widgets/toasts
import ../levels/made { Made }
import ../levels/wild { Weather }
import ./address { link_to, workshop_link }
import ./bench
import ./mine
import ./progress

pub fn go_wild(weather: Weather) {
  router.push(link_to(:wild(weather, Random.below(1_000_000))))
}

pub fn go_to_edit(made: Made) {
  bench.replace_with(made.draft)
  if not address.is_in_workshop { router.push(workshop_link) }
}

pub fn finish_draft() {
  made = Made.finish(bench.draft) else return
  mine.put_first(made)
  router.push(link_to(:made(made)))
}

pub fn go_to_next() {
  match address.place {
    :drawn(number) => go_to_unsolved(progress.next_unsolved_after(number))
    :made(_) => go_to_unsolved(progress.first_unsolved)
    :wild(weather, _) => go_wild(weather)
  }
}

// Once all of the drawn ponds are solved, there's still wild water.
fn go_to_unsolved(unsolved: Int?) {
  if unsolved is some(number) { router.push(link_to(:drawn(number))) } else { go_wild(:gust) }
}

pub action copy_link() {
  skip if running

  if await Clipboard.write(window.location.href) {
    toasts.show("The link to this pond is copied.", kind: :success)
  } else {
    toasts.show("This browser wouldn't copy the link, but it's in the address bar.")
  }
}
