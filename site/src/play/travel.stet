// Going from pond to pond. The address says which is open, so Back and bookmarks both work.
import router
import ../levels/place { Place }
import ./progress
import ./session

task follow_address {
  restart on router.url

  if Place.parse(router.query("pond") else "") is some(place) {
    if place != session.place { session.open(place) }
  } else {
    router.replace(link_to(:numbered(progress.next_unsolved(0) else 1)))
  }
}

pub fn link_to(place: Place) -> Href { "?pond={place.code()}" }

pub fn go_to_next() {
  match session.place {
    :numbered(number) => router.push(link_to(:numbered(progress.next_unsolved(number) else 1)))
  }
}
