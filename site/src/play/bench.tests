import json
import test_tabs { css, role }
import ../helpers {
  aim_at, draft_picture, open_draft, open_workshop, paint_cell, press_all, topped, warning,
}
import ../levels/helpers as drafts { drafted, kite }
import ../levels/level { clockwise }

with test_tabs

test "a quick drag paints every cell that it crosses, and is undone at once" {
  set_time_limit(120s)
  tab = open_workshop()
  paint_cell(tab, 0, 0)
  tab.click("Paint violet")
  aim_at(tab, 1, 0, 0)
  tab.pointer_down()
  for (column, row) in [(6, 0), (9, 0), (9, 2), (5, 2)] { aim_at(tab, 1, column, row) }
  tab.pointer_up()
  aim_at(tab, 1, 3, 3)
  tab.right_click(css("#pond"))
  expect draft_picture(tab) == topped("VVVVVVV . .....VV")

  // Painting a cell as it already is isn't a step.
  paint_cell(tab, 1, 0)
  tab.click("Undo")
  expect draft_picture(tab) == topped("R")
  tab.click("Undo")
  expect draft_picture(tab) == topped("") and tab.is_disabled("Undo")
}

type Interruption = undo | drift | drift_and_undo | other_tab

test "a drag that's interrupted by another change goes on as a new step" {
  set_time_limit(120s)
  tab = open_draft(drafted("", topped(""), [clockwise(3, 4, 4)]))
  aim_at(tab, 1, 0, 0)
  tab.pointer_down()
  match each(Interruption.all) {
    :undo => tab.press("z")
    :drift => tab.press("d")
    :drift_and_undo => press_all(tab, "d z")
    :other_tab => tab.store(:local, "eddies-draft", json.encode(kite()))
  }

  interrupted = tab.stored(:local, "eddies-draft")
  for column in 1..=2 { aim_at(tab, 1, column, 0) }
  tab.pointer_up()
  expect draft_picture(tab).starts_with("RRR")
  tab.click("Undo")
  expect tab.stored(:local, "eddies-draft") == interrupted
}

test "Undo takes back a change of size or a Clear, and otherwise leaves the name" {
  set_time_limit(120s)
  tab = open_workshop()
  tab.click("8 by 8 pond")
  paint_cell(tab, 7, 0, side: 8)
  tab.click("7 by 7 pond")
  tab.type("Name", "Dot")
  expect draft_picture(tab) == topped("")
  tab.click("Undo")
  tab.click("Clear")
  expect draft_picture(tab) == topped("") and tab.value("Name") == ""
  tab.click("Undo")
  expect draft_picture(tab, side: 8) == topped(".......R", side: 8) and tab.value("Name") == "Dot"
  tab.click("Undo")
  expect draft_picture(tab, side: 8) == topped("", side: 8) and tab.value("Name") == "Dot"
}

test "the draft outlasts a reload, and opens blank if it can't be read" {
  set_time_limit(120s)
  tab = open_workshop()
  paint_cell(tab, 1, 0)
  tab.type("Name", "Dot")
  tab.reload()
  expect draft_picture(tab) == topped(".R") and tab.value("Name") == "Dot"
  good = tab.stored(:local, "eddies-draft") else ""
  stroke = `{"stroke":{"left":5,"top":0,"size":3,"spin":"clockwise"}}`
  for text in [
    good[..20],
    good.replace(`"red"`, `"blue"`),
    good.replace(`"red",`, ""),
    good.replace("Dot", "a".repeat(21)),
    good.replace(`"moves":[]`, "\"moves\":[{stroke}]"),
    `{"name":"Dot","picture":{"rows":[]},"moves":[]}`,
  ] {
    tab.store(:local, "eddies-draft", text, is_heard: false)
    tab.reload()
    expect tab.value("Name") == "" and tab.is_disabled("Clear")
  }

  paint_cell(tab, 0, 0)
  tab.reload()
  expect draft_picture(tab) == topped("R")
}

test "two tabs share the draft, and Undo in one can't erase what the other has done" {
  (first, second) = (open_workshop(), open_workshop())
  paint_cell(first, 0, 0)
  paint_cell(second, 1, 0)
  expect draft_picture(first) == topped("RR") and first.is_disabled("Undo")
}

test "if the draft can't be saved, there's a warning, and the work goes on" {
  tab = open_workshop()
  tab.set_storage_full(true)
  for column in 0..3 { paint_cell(tab, column, 0) }
  tab.click("Undo")
  expect draft_picture(tab) == topped("RR")
  expect tab.texts(role(:alert)) == [warning]
}
