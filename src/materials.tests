import ./fixtures { rod, wire }

test "copper is added up by its size, and other metal is left out" {
  thick = Conductor { ..wire(0, 0, 0, 2), diameter: 14.0 }
  pipe = Conductor { ..wire(0, 0, 9, 9), kind: :metal }
  drawn = [rod(0, 0, 0.1, 2.4), wire(0, 0, 3, 4), pipe, wire(0, 0, 7, 0), thick]
  added = [rod(1, 0, 0.7, 2.4), rod(2, 0, 0.5, 2.4), rod(3, 0, 0.5, 6), wire(0, 0, 0, 1)]
  expect list(drawn, added) == [
    Entry { item: :wire(10.0), amount: Amount { drawn: 12.0, added: 1.0 } },
    Entry { item: :wire(14.0), amount: Amount { drawn: 2.0 } },
    Entry { item: :rod(16.0, 2.4), amount: Amount { drawn: 1.0, added: 2.0 } },
    Entry { item: :rod(16.0, 6.0), amount: Amount { added: 1.0 } },
  ]
  expect mass([wire(0, 0, 100, 0), pipe]).is_near(70.37, 0.01)
}
