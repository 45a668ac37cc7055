fn place(from: Meters, to: Meters) -> PassingPlace { PassingPlace { from, to } }

test "a canal with no passing place is narrow everywhere but at its ends" {
  narrows = find_narrows(1, 9, [])
  expect narrows == [Narrow { from: 100, to: 900 }]
  expect not is_narrow(narrows, each(100, 900))
  expect is_narrow(narrows, each(101, 899))
}

test "passing places may be unsorted, overlap, and reach past the ends" {
  places = [place(8, 20), place(3, 4), place(2, 5), place(6, 6), place(30, 40)]
  expect find_narrows(0, 10, places)
    == [Narrow { from: 0, to: 200 }, Narrow { from: 500, to: 600 }, Narrow { from: 600, to: 800 }]
}

expect find_narrows(0, 10, [place(0, 10)]).is_empty()
