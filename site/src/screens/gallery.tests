import test_tabs { css, open_tab }
import ../drawing/paths { area_of }
import ../rules/solutions { par_solution }
import ../testing/games { pieces }

with test_tabs

test "the gallery lists every level under its family, with its par" {
  tab = open_tab("/")
  expect tab.texts(css("h2"))[..5]
    == ["The chair", "The boat", "The boot", "The mitten", "The sphinx"]
  expect tab.texts(css(".chapter:nth-of-type(2) strong")) == ["Star", "Sailboat", "Fox"]
  expect tab.texts(css(".chapter:nth-of-type(2) small")) == ["Par 3", "Par 4", "Par 5"]
  expect tab.count(css(".level")) == 16
}

test "the first picture is the hand of hands, with its fingertips filled" {
  tab = open_tab("/")
  expect area_of(tab.attribute(css(".hero .silhouette"), "d") else "", :square) == 528
  drawn = pieces(par_solution(:hand_of_hands)).count(piece => {
    kind = ".family-{piece.kind.family.name}.scale-{piece.kind.scale.name}"
    tab.count(css(".hero {kind}[d='{paths.outline(piece)}']")) == 1
  })

  expect drawn == 42 and tab.count(css(".hero .face")) == 42
}

test "no picture shows where a level's big pieces go, or fills as much as half of it" {
  tab = open_tab("/")
  expect tab.count(css(".thumbnail .face:not(.scale-small)")) == 0

  // The hand of hands has 528 cells, and no small piece has more than 5.
  expect 5 * tab.count(css(".thumbnail .face")) < 528 / 2
}

test "each card shows its own silhouette with no pieces, and leads to its level" {
  tab = open_tab("/")
  for level in Level.all {
    (card, puzzle) = (".level[href='/play/{level.name}']", level.puzzle())
    expect tab.texts(css("{card} strong")) == [level.title]
    expect tab.attribute(css("{card} .silhouette"), "d")
      == paths.region(puzzle.lattice, puzzle.target)
  }

  expect tab.count(css(".level .face")) == 0
}

test "each family is shown cut into four, with one of those cut again" {
  tab = open_tab("/")
  for family in Family.all {
    picture = "[aria-label='How a {family.name} splits'] .family-{family.name}"
    expect ["medium", "small"].map(scale => tab.count(css("{picture}.scale-{scale}"))) == [4, 4]
  }
}

test "the gallery fits any window, and its picture shows the whole hand" {
  tab = open_tab("/")
  width = each(320, 390, 768, 1280)
  tab.resize(width, 800)
  expect not tab.overflows_horizontally(css("html"))
  boxes = tab.bounding_boxes(css("h1, h2, a, .hero svg"))
  for i, box in boxes { expect not boxes[..i].any(other => other.overlaps(box)) }

  (frame, hand) = (tab.bounding_box(css(".hero svg")), tab.bounding_box(css(".hero .silhouette")))
  expect frame.width >= 280.0 and hand.width >= 0.8 * frame.width
  expect frame.x < hand.x and hand.x + hand.width < frame.x + frame.width
  expect frame.y < hand.y and hand.y + hand.height < frame.y + frame.height
}

test "a best under par has the trophy, one on par a tick, and one over par no mark" {
  tab = open_tab("/")
  for win in ["star.3", "sailboat.3", "fox.6", "no_such_level.1"] {
    tab.store(:local, "best.{win}", "")
  }

  expect tab.texts(css(".chapter:nth-of-type(2) small"))
    == ["Par 3 · Best 3", "Par 4 · Best 3", "Par 5 · Best 6"]
  expect tab.name_of(css(".level:has(.tick svg)")) == "Star Par 3 · Best 3 on par"
  expect tab.name_of(css(".level:has(.trophy svg)")) == "Sailboat Par 4 · Best 3 under par"
  expect tab.count(css(".level small svg")) == 2 and tab.count(css(".level .face")) == 0
  expect tab.texts(css(".totals")) == ["3 of 16 filled, 1 under par"]
}

test "with every level won, each best stays in its card, and the totals are above them all" {
  set_time_limit(120s)
  tab = open_tab("/")
  for level in Level.all { tab.store(:local, "best.{level.name}.{level.record}", "") }

  expect tab.texts(css(".totals")) == ["16 of 16 filled, 13 under par"]
  for width in [320, 390, 740, 768, 1280] {
    tab.resize(width, 800)
    expect not tab.overflows_horizontally(css("html"))
    (totals, cards) = (tab.bounding_box(css(".totals")), tab.bounding_boxes(css(".level")))
    expect totals.height < 40.0 and totals.y + totals.height <= cards[0].y
    marks = tab.bounding_boxes(css(".best svg"))
    for i, best in tab.bounding_boxes(css(".best")) {
      expect cards[i].x <= best.x and best.x + best.width <= cards[i].x + cards[i].width + 0.5
      expect best.height < 20.0 and best.overlaps(marks[i]) and marks[i].width >= 15.0
    }
  }
}
