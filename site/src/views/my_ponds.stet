import icons { Icon }
import storage
import widgets/dialog
import ../levels/made { Made }
import ../play/address
import ../play/bench
import ../play/mine
import ../play/travel
import ./mosaic { Mosaic }

pub view MyPonds(on.choose) {
  var ponds = mine.all()
  live other_tabs = storage.watch(mine.prefix, on.outside_change: @ponds = mine.all())

  action ask_to_edit(made: Made) {
    skip if running

    question = "Replace your draft?"
    detail = "It isn't in My ponds, and “{made.draft.name}” will take its place in the workshop."
    if bench.can_spare_draft()
        or await dialog.confirm(question, detail: detail, accept: "Replace", is_destructive: true) {
      travel.go_to_edit(made)
      await on.choose()
    }
  }

  action ask_to_delete(made: Made) {
    skip if running

    question = "Delete “{made.draft.name}”?"
    detail = "It will leave My ponds. A link that you've shared will still open it."
    if await dialog.confirm(question, detail: detail, accept: "Delete", is_destructive: true) {
      mine.delete(made)
      @ponds = mine.all()
      Window.focus("my-ponds")
    }
  }

  <ul id="my-ponds" aria-label="My ponds" tabindex="-1">
    for made in @ponds key made {
      name = made.draft.name
      <li>
        <a
          href={address.link_to(:made(made))}
          aria-current={if address.is_showing(:made(made)) { "page" }}
          on.click={on.choose()}
        >
          <Mosaic picture={made.draft.picture} label=""/>
          <bdi>{name}</bdi>
        </a>
        <button class="ghost" aria-label="Edit {name}" on.click={ask_to_edit(made)}>
          <Icon name={icons.pencil}/>
          <span class="wide-only">"Edit"</span>
        </button>
        <button class="ghost" aria-label="Delete {name}" on.click={ask_to_delete(made)}>
          <Icon name={icons.trash_2}/>
          <span class="wide-only">"Delete"</span>
        </button>
      </li>
    }
  </ul>
  if @ponds.is_empty() {
    <p class="muted">"The ponds that you finish in the workshop are kept here."</p>
  }
}
