// The claims about what a fundraiser was shown rest on this.
test "a change to any part of any bid changes the fingerprint" (bids: [Bid; 3], other: Bid) {
  place = each(0..3)
  was = copy bids[place]
  var changed = bids.map(bid => copy bid)
  changed[place] = each(
    Bid { ..was, business_id: other.business_id },
    Bid { ..was, name: other.name },
    Bid { ..was, terms: other.terms },
    Bid { ..was, made_at: other.made_at },
    Bid { ..was, status: other.status },
    Bid { ..was, declined_as: other.declined_as },
    Bid { ..was, acceptable: other.acceptable },
    Bid { ..was, accepted_by: other.accepted_by },
  )

  is_same = fingerprint("Baking", changed) == fingerprint("Baking", bids.map(bid => copy bid))
  expect is_same == (changed[place] == was)
}

test "so does a dollar, a word of a note, one bid fewer, or another name for the trade" (bid: Bid) {
  variants = [
    Terms { ordinary: 300, exclusive: 900 },
    Terms { ordinary: 301, exclusive: 900 },
    Terms { ordinary: 300, exclusive: 901 },
    Terms { ordinary: 300, exclusive: 900, note: "If" },
    Terms { ordinary: 300 },
    Terms { exclusive: 300 },
  ]
  prints = variants.map(terms => fingerprint("Baking", [bid, Bid { ..bid, terms }]))
    + [fingerprint("Baking", [bid]), fingerprint("Law", [bid])]
  expect Set.of(prints).size == prints.size
}
