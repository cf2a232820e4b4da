import ./fixtures { files }

test "only what differs is copied or deleted" {
  changes = Changes.between(files("1 same, 2 grown, 3 gone"), files("1 same, 5 grown, 4 new"))
  expect changes == Changes { to_delete: files("3 gone"), to_copy: files("5 grown, 4 new") }
}

test "a new date is a change, unless one of the listings has no dates" {
  now = files("1\tMay\tedited, 1\tMay\tsame, 1\tMay\tundated, 1 dated")
  wanted = files("1\tJune\tedited, 1\tMay\tsame, 1 undated, 1\tJune\tdated")
  expect Changes.between(now, wanted).to_copy.keys() == ["edited"]
}
