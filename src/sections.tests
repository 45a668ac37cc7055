import ./obstacles { Bridge }
import ./samples { long_canal }

test "a section runs from one turning pier to the next, and the ends needn't be marked" {
  sections = find_sections(long_canal([]))
  expect sections.map(section => (section.first_pier, section.last_pier))
    == [(0, 1), (1, 3), (1, 3), (3, 4)]
}

test "a section goes by its lowest bridge, and one beyond the ends is in none" {
  var canal = long_canal([])
  canal.piers[0].at = 100
  canal.bridges = [(1200, 280), (99, 10), (700, 300), (2001, 10), (1501, 400)].map(
    ((at, clearance)) => Bridge { at, clearance }
  )

  expect find_sections(canal).map(section => section.clearance) == [none, 280, 280, 400]
}

test "a section is closed once a boat with its canopy down would touch a bridge" {
  canal = long_canal([])
  level = each(119, 120, 130)
  expect find_sections(canal).map(section => section.is_closed(canal.canopy, level))
    == [false, level >= 120, level >= 120, false]
}

test "a pier's reach ends at the nearest bridges that stop boats" {
  var canal = long_canal([])
  canal.bridges.push(Bridge { at: 1200, clearance: 310 })
  expect find_reach(canal, 0, 125) == Reach { from: -1, to: 70_000, first_pier: 0, last_pier: 1 }
  expect find_reach(canal, 2, 125)
    == Reach { from: 70_000, to: 200_001, first_pier: 3, last_pier: 4 }
  expect find_reach(canal, 2, 130)
    == Reach { from: 70_000, to: 120_000, first_pier: 3, last_pier: 1 }
}
