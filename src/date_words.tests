import ./state { march }

// In full and in short, as they're written in March 2027.
fn both_ways(first: Str, last: Str) -> (Text, Text) {
  (from, to) = (Date.parse(first) else never, Date.parse(last) else never)
  (in_full(from, to, march(8)), in_short(from, to, march(8)))
}

expect both_ways("2027-04-10", "2027-04-12") == ("April 10 to April 12", "April 10 to 12")
expect both_ways("2027-03-10", "2027-03-10") == ("March 10", "March 10")
expect both_ways("2027-03-30", "2027-04-02") == ("March 30 to April 2", "March 30 to April 2")

expect both_ways("2028-03-07", "2028-03-09")
  == ("March 7, 2028 to March 9, 2028", "March 7, 2028 to March 9, 2028")

expect both_ways("2027-12-30", "2028-01-02")
  == ("December 30, 2027 to January 2, 2028", "December 30, 2027 to January 2, 2028")
