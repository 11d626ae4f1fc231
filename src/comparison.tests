test "the greater side is recommended, and a tie goes to the ordinary sponsors" {
  (best, expected) = each((699, Kind.ordinary), (700, Kind.ordinary), (701, Kind.exclusive))
  offers = [Terms { ordinary: 300 }, Terms { ordinary: 400 }, Terms { exclusive: best }]
  expect compare(offers).recommended == expected
}

test "exclusive offers aren't added up, and a bidder's own ordinary amount counts against it" {
  offers = [Terms { ordinary: 300, exclusive: 500 }, Terms { ordinary: 400, exclusive: 600 }]
  expect compare(offers)
    == Comparison { ordinary_total: 700, best_exclusive: 600, recommended: :ordinary }
}

test "a side with no offers counts as nothing" {
  expect compare([Terms { exclusive: 1 }]).recommended is :exclusive
  expect compare([Terms { ordinary: 1 }]).recommended is :ordinary
  expect compare([]) == Comparison { ordinary_total: 0, best_exclusive: 0, recommended: :ordinary }
}
