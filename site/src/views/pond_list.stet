import icons { Icon }
import widgets/dialog
import ../levels/course
import ../levels/place { Place }
import ../levels/wild { Weather }
import ../play/address
import ../play/progress
import ../play/travel
import ./dialog_header { DialogHeader }
import ./mosaic { Mosaic }
import ./my_ponds { MyPonds }

pub view PondList(on.close) {
  <dialog.Dialog class="pond-list" aria-label="Ponds" on.close={on.close()}>
    <DialogHeader title="Ponds" on.close={on.close()}/>
    <div class="summary">
      <p class="muted">
        "{progress.solved_count} of {course.levels.size} solved. Play them in any order."
      </p>
      <a class="button primary" href={address.workshop_link} on.click={on.close()}>
        <Icon name={icons.paintbrush}/>
        "Make a pond"
      </a>
    </div>
    for chapter in course.chapters {
      <h3>{chapter.title}</h3>
      <div class="ponds">
        for number in chapter.first..=chapter.last {
          <PondLink number={number} on.choose={on.close()}/>
        }
      </div>
    }
    <h3>"Wild water " <small class="muted">"A new pond every time"</small></h3>
    <div class="weathers">
      for weather in Weather.all {
        <button
          on.click={
            travel.go_wild(weather)
            on.close()
          }
        >
          "{weather.title} "
          <small>"{weather.paddles().size} strokes"</small>
        </button>
      }
    </div>
    <h3>"My ponds"</h3>
    <MyPonds on.choose={on.close()}/>
  </dialog.Dialog>
}

// A pond's picture stays jumbled here until it has been solved.
view PondLink(number: Int, on.choose) {
  place = Place.drawn(number)
  level = place.level()
  is_solved = progress.is_solved(level)

  <a
    href={address.link_to(place)}
    aria-label="{number}. {level.name}{if is_solved { ", solved" } else { "" }}"
    aria-current={if address.is_showing(place) { "page" }}
    class.solved={is_solved}
    on.click={on.choose()}
  >
    <Mosaic
      picture={if is_solved { level.picture() } else { level.puzzle().start.picture() }}
      label=""
    />
    <span>
      if is_solved { <Icon name={icons.check}/> } else { <small>"{number}"</small> }
      {level.name}
    </span>
  </a>
}
