import test_tabs { css, open_blank_tab, open_tab, wait }
import ./helpers {
  FakeSpeaker, open_shift, picker_stars, press_doors, result_stars, saved_scores, stars_for,
}
import ./shifts/campaign { solutions }
import ./sound { Speaker }

with test_tabs, Speaker = FakeSpeaker {}

test "a shift done in par gets three stars, once the crew have arrived" {
  tab = open_tab("/")
  press_doors(tab, "ca")
  tab.click("Door D")
  expect tab.count(css(".result")) == 0
  wait(4s)
  expect tab.texts(css(".result p")) == ["That took 3 changes, and it can't be done in fewer."]
  expect result_stars(tab) == 3 and stars_for(tab, 1) == 3
  tab.click("Next shift")
  expect tab.texts(css("h2")) == ["Shut It Behind You"]
  expect tab.texts(css(".score dd")) == ["0", "6"] and tab.is_disabled("Undo")
}

test "the best score is the one that's kept" {
  tab = open_tab("/")
  press_doors(tab, "bcad")
  expect tab.texts(css(".result p")) == ["That took 4 changes. It can be done in 3."]
  expect stars_for(tab, 1) == 2
  tab.click("Try for par")
  press_doors(tab, "cad")
  tab.click("Play again")
  press_doors(tab, "bbbcad")
  expect result_stars(tab) == 1 and stars_for(tab, 1) == 3
  expect tab.attribute("Shift 1", "data-tip") == "First Light: best 3, par 3"
}

test "a lost or unfinished shift earns nothing, even when Undo or Redo brings the loss back" {
  tab = open_shift(3)
  press_doors(tab, "dcb")
  expect tab.texts(css(".message strong")) == ["The crop is lost."]
  expect tab.count(css(".result")) == 0
  for control in ["Undo", "Redo", "Restart", "Undo"] { tab.click(control) }
  expect stars_for(tab, 3) == 0 and tab.stored(:local, "scores") is none
  tab.click("Restart")
  press_doors(tab, solutions[2])
  expect tab.stored(:local, "scores") == saved_scores(`"Dirty Boots":6`)
}

test "a quick loss doesn't replace the score of a win" {
  tab = open_shift(3)
  press_doors(tab, "aa" + solutions[2])
  tab.click("Try for par")
  press_doors(tab, "dcb")
  expect tab.attribute("Shift 3", "data-tip") == "Dirty Boots: best 8, par 6"
}

test "tabs that are open together keep each other's scores, and the better of two for one shift" {
  (one, other, third) = (open_tab("/"), open_tab("/"), open_shift(2))
  press_doors(one, "ca")
  press_doors(other, "bca")
  press_doors(third, solutions[1][..5])
  one.click("Door D")
  third.click("Door E")
  other.click("Door D")
  wait(4s)
  for tab in [one, other, third] {
    expect tab.attribute("Shift 1", "data-tip") == "First Light: best 3, par 3"
    expect stars_for(tab, 2) == 3
  }
}

test "a reload keeps the stars and the shift" {
  tab = open_tab("/")
  press_doors(tab, "cad")
  tab.click("Shift 3")
  tab.reload()
  expect tab.texts(css("h2")) == ["Dirty Boots"]
  expect stars_for(tab, 1) == 3 and stars_for(tab, 3) == 0
}

test "pressing the current shift's number doesn't throw the game away" {
  tab = open_tab("/")
  press_doors(tab, "c")
  tab.click("Shift 1")
  expect tab.texts(css(".score dd")) == ["1", "3"]
}

test "saved text that makes no sense gives a fresh start" {
  tab = open_tab("/")
  tab.store(:local, "scores", "[nonsense")
  tab.store(:local, "last-played", `"No Such Shift"`)
  tab.reload()
  expect tab.texts(css("h2")) == ["First Light"] and stars_for(tab, 1) == 0
}

test "after the last shift comes the first that was skipped" {
  tab = open_tab("/")
  press_doors(tab, "cad")
  tab.click("Shift {shifts.size}")
  press_doors(tab, solutions[shifts.size - 1])
  tab.click("Next shift")
  expect tab.texts(css("h2")) == ["Shut It Behind You"]
}

test "the whole campaign can be played through the page" {
  set_time_limit(120s)
  tab = open_tab("/")
  tab.set_frame_rate(4)
  for i, solution in solutions {
    if i > 0 { tab.click("Next shift") }
    press_doors(tab, solution)
    expect stars_for(tab, i + 1) == 3
  }

  all = 3 * shifts.size
  expect tab.texts(css(".finale")) == ["Every shift is done. You have {all} of {all} stars."]
  expect not tab.is_visible("Next shift")
}

test "the campaign ends with whichever shift is done last, and the stars add up" {
  tab = open_tab("/")
  one_over = shifts[1..].map(shift => "\"{shift.title}\": {shift.par + 1}").join(", ")
  tab.store(:local, "scores", saved_scores(one_over))
  tab.reload()
  press_doors(tab, "cad")
  expect tab.texts(css(".finale")) == ["Every shift is done. You have 27 of 39 stars."]
}

// Scores are saved by title, so rewording a title would take away everyone's stars for that shift.
test "the scores that players have already saved are all still found" {
  saved = """
    \{"fewest_changes": \{
      "First Light": 3, "Shut It Behind You": 6, "Dirty Boots": 6, "Step Outside": 7,
      "Thin Air": 6, "Dress for Work": 7, "Crossed Wires": 8, "Mind the Gap": 7, "Homecoming": 8,
      "Road Trip": 9, "Rush Hour": 10, "Changing of the Guard": 10, "Lucky Thirteen": 13
    }}
    """
  tab = open_blank_tab()
  tab.store(:local, "scores", saved)
  tab.visit("/")
  expect picker_stars(tab) == 39
}

test "a score under par counts as none until a win replaces it, and the others stay" {
  tab = open_blank_tab()
  others = `"Shut It Behind You":5,"Dirty Boots":7`
  tab.store(:local, "scores", saved_scores("\"First Light\":-5,{others}"))
  tab.visit("/")
  expect picker_stars(tab) == 2 and stars_for(tab, 3) == 2
  expect tab.attribute("Shift 1", "data-tip") == "First Light"
  expect tab.attribute("Shift 2", "aria-description") == "0 stars"
  press_doors(tab, "bcad")
  for _ in 0..2 {
    expect stars_for(tab, 1) == 2
    expect tab.attribute("Shift 1", "data-tip") == "First Light: best 4, par 3"
    tab.reload()
  }

  expect tab.stored(:local, "scores") == saved_scores("\"First Light\":4,{others}")
}

test "a shift whose score is under par is still to be done" {
  tab = open_blank_tab()
  bests = shifts.map(it => "\"{it.title}\": {if it.title == "Thin Air" { 5 } else { it.par }}")
  tab.store(:local, "scores", saved_scores(bests.join(", ")))
  tab.visit("/")
  tab.click("Shift 13")
  press_doors(tab, solutions[12])
  expect tab.count(css(".finale")) == 0
  tab.click("Next shift")
  expect tab.texts(css("h2")) == ["Thin Air"]
}

test "a score that isn't a whole number counts as none, and the others stay" {
  tab = open_blank_tab()
  damaged = each(`"x"`, "null", "3.5")
  tab.store(:local, "scores", saved_scores("\"First Light\":{damaged},\"Dirty Boots\":7"))
  tab.visit("/")
  expect stars_for(tab, 1) == 0 and stars_for(tab, 3) == 2
  press_doors(tab, "cad")
  tab.reload()
  expect stars_for(tab, 1) == 3 and stars_for(tab, 3) == 2
}
