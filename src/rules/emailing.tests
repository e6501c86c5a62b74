import ../state { is_allowed }

test "nobody turns someone else's emails off" {
  user = each("ann", "bo")
  expect is_allowed(user, db => db.email_choices.put(("larks", "bo"), false)) == (user == "bo")
}
