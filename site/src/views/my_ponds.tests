import json
import test_tabs { BrowserTab, css, role }
import ../helpers {
  calm, draft_picture, open_draft, open_pond, paint_cell, status, stroke_at, warning,
}
import ../levels/draft { Draft }
import ../levels/helpers as drafts {
  drafted, finished, grown_kite, kite, kite_code, kite_moves, kite_picture,
}
import ../levels/made_code { code_of }

with test_tabs

fn names(tab: BrowserTab) -> List<Text> { tab.texts(css("#my-ponds a")) }

fn listed(tab: BrowserTab) -> List<Text> {
  tab.click("Ponds")
  found = names(tab)
  tab.click("Close")
  found
}

fn finish_as(tab: BrowserTab, name: Str) {
  tab.click("Ponds")
  tab.click("Make a pond")
  tab.type("Name", name)
  tab.click("Finish")
}

test "a finished pond comes first, never twice, and stays until it's deleted" {
  set_time_limit(180s)
  tab = open_draft(kite())
  for name in ["Kite", "Kite 2", "Kite"] { finish_as(tab, name) }
  expect listed(tab) == ["Kite", "Kite 2"]
  stroke_at(tab, 4, 0, 0)
  tab.click("Ponds")
  tab.click("Kite 2")
  expect status(tab) == calm(8) and tab.is_disabled("Undo")
  link = tab.address()
  tab.click("Ponds")
  finish_as(open_pond(), "Kite 3")
  expect names(tab) == ["Kite 3", "Kite", "Kite 2"]
  tab.click("Delete Kite")
  tab.click("Cancel")
  tab.click("Delete Kite 2")
  tab.click("Delete")
  expect names(tab) == ["Kite 3", "Kite"]
  tab.visit(link)
  expect tab.texts(css("main h2")) == ["Kite 2"] and listed(tab) == ["Kite 3", "Kite"]
}

test "Edit copies a pond over the draft, which Undo brings back" {
  set_time_limit(120s)
  tab = open_draft(kite())
  tab.click("Finish")
  tab.back()
  tab.click("Clear")
  paint_cell(tab, 0, 0)
  tab.type("Name", "Dot")
  if each(false, true) { tab.click("Back to play") }
  tab.click("Ponds")
  tab.click("Edit Kite")
  tab.click("Replace")
  expect draft_picture(tab) == kite_picture and tab.value("Name") == "Kite"
  expect tab.count(css("#moves li")) == 3
  tab.click("Undo")
  expect draft_picture(tab).starts_with("R...... .......") and tab.value("Name") == "Dot"
  expect tab.count(css("#moves li")) == 0 and listed(tab) == ["Kite"]
}

const question = "Replace your draft?"

test "Edit asks before it replaces an unfinished draft, and a no changes nothing" {
  set_time_limit(180s)
  tab = open_draft(kite())
  tab.click("Finish")
  tab.back()
  tab.click("Clear")
  tab.type("Name", "Boat")
  for column in 0..2 { paint_cell(tab, column, 0) }
  tab.visit("/?pond=9")
  tab.click("Ponds")
  tab.click("Edit Kite")
  expect tab.is_visible(question)
  if each(false, true) { tab.press("escape") } else { tab.click("Cancel") }
  expect not tab.is_visible(question) and tab.is_focused("Edit Kite")
  expect tab.address() == "/?pond=9"
  tab.click("Make a pond")
  tab.reload()
  expect tab.value("Name") == "Boat"
  for control in ["Ponds", "Edit Kite", "Replace"] { tab.click(control) }
  expect draft_picture(tab) == kite_picture and tab.value("Name") == "Kite"
  tab.click("Undo")
  expect draft_picture(tab).starts_with("RR..... .......") and tab.value("Name") == "Boat"
}

test "Edit asks nothing while the draft is blank, or My ponds has what it would finish as" {
  set_time_limit(120s)
  tab = open_draft(kite())
  tab.click("Finish")
  tab.back()
  for control in ["Clear", "Ponds", "Edit Kite"] { tab.click(control) }
  expect not tab.is_visible(question) and tab.value("Name") == "Kite"
  tab.type("Name", "")
  for control in ["Finish", "Ponds", "Edit Kite"] { tab.click(control) }
  expect not tab.is_visible(question) and tab.value("Name") == "Kite"
  for control in ["Ponds", "Delete Kite", "Delete", "Edit Untitled"] { tab.click(control) }
  expect tab.is_visible(question)
}

test "Edit asks about a blank draft that has grown, until it's shrunk again" {
  set_time_limit(120s)
  tab = open_draft(kite())
  tab.click("Finish")
  expect tab.is_visible("Its maker mends this pond in 2 strokes.")
  tab.back()
  for control in ["Clear", "8 by 8 pond", "Ponds", "Edit Kite"] { tab.click(control) }
  expect tab.is_visible(question)
  for control in ["Cancel", "Close", "7 by 7 pond", "Ponds", "Edit Kite"] { tab.click(control) }
  expect not tab.is_visible(question) and tab.stored(:local, "eddies-draft") == json.encode(kite())
}

test "Edit asks about a draft that differs in any way from a blank one and from My ponds" {
  set_time_limit(180s)
  green = Draft.blank().picture.letters()
  tab = open_draft(kite())
  tab.click("Finish")
  for (draft, is_asked) in [
    (kite(name: " Kite "), false),
    (kite(name: "kite"), true),
    (drafted("Kite", kite_picture.replace_first(".", "R"), kite_moves), true),
    (drafted("Kite", grown_kite, kite_moves), true),
    (drafted("Kite", kite_picture, kite_moves[..1]), true),
    (drafted("Kite", kite_picture, kite_moves + [:drift]), true),
    (drafted("", green, []), false),
    (drafted("Boat", green, []), true),
    (drafted("", green.replace_first(".", "R"), []), true),
    (drafted("", green, kite_moves[..1]), true),
  ] {
    tab.store(:local, "eddies-draft", json.encode(draft))
    for control in ["Ponds", "Edit Kite"] { tab.click(control) }
    expect tab.is_visible(question) == is_asked
    if is_asked {
      for control in ["Cancel", "Close"] { tab.click(control) }
    }

    expect tab.stored(:local, "eddies-draft") == json.encode(if is_asked { draft } else { kite() })
  }
}

test "Edit asks if the draft's pond was never saved, or has gone without this tab hearing" {
  set_time_limit(120s)
  tab = open_draft(kite(name: "Other"))
  tab.click("Finish")
  tab.back()
  tab.type("Name", "Kite")
  is_full = each(false, true)
  tab.set_storage_full(is_full)
  for control in ["Finish", "Ponds"] { tab.click(control) }
  if not is_full {
    tab.store(:local, "eddies-mine/{kite_code}", none, is_heard: false)
  }

  tab.click("Edit Other")
  expect tab.is_visible(question)
}

test "Edit asks about a draft that this tab hasn't heard of, or couldn't save" {
  set_time_limit(120s)
  tab = open_draft(kite())
  tab.click("Finish")
  tab.back()
  tab.click("Clear")
  if each(false, true) {
    tab.store(:local, "eddies-draft", json.encode(kite(name: "Boat")), is_heard: false)
  } else {
    tab.set_storage_full(true)
    tab.type("Name", "Boat")
  }

  for control in ["Ponds", "Edit Kite", "Replace", "Undo"] { tab.click(control) }
  expect tab.value("Name") == "Boat"
}

test "opening a link doesn't add to My ponds or touch the draft" {
  tab = open_draft(kite(name: "Mine"))
  draft = tab.stored(:local, "eddies-draft")
  tab.visit("/?pond={kite_code}")
  stroke_at(tab, 4, 0, 0)
  expect listed(tab).is_empty() and tab.stored(:local, "eddies-draft") == draft
}

test "a pond is kept though its tab never heard of it, or its place in the order is damaged" {
  tab = open_draft(kite())
  for (name, text) in [("Unheard", "7"), ("Damaged", "\{")] {
    tab.store(:local, "eddies-mine/{code_of(finished(kite(name: name)))}", text, is_heard: false)
  }

  tab.store(:local, "eddies-mine/made-1", "9")
  tab.click("Finish")
  expect listed(tab) == ["Kite", "Unheard", "Damaged"]
}

test "if a pond can't be saved, there's a warning, and it still opens" {
  set_time_limit(120s)
  tab = open_draft(kite())
  tab.click("Finish")
  tab.back()
  tab.set_storage_full(true)

  // The draft's own warning mustn't stand in for this one.
  tab.type("Name", "Lost")
  tab.click("Dismiss")
  tab.click("Finish")
  expect tab.texts(role(:alert)) == [warning] and tab.texts(css("main h2")) == ["Lost"]
  expect listed(tab) == ["Kite"]
}
