import ../state { UserName }
import ./sample { add_member, broken, broken_in, change_by }

test "only a chief can set someone else's name" {
  expect broken(each("ann", "chief"), db => db.names.put("ann", "Ann")) is none
  expect broken("bo", db => db.names.put("ann", "Ann")) is not none
}

test "nobody is given a name that another member has" {
  rule = "nobody is given a name that another member has"
  expect broken_by_naming("Bo", each("Zoë", " zoË\u{a0}", "Zoe\u{308}")) == rule
  expect broken_by_naming("Bo", each("BO", "Zoe", "Withdrawn")) is none
  expect broken_by_naming("Zoë", "Zoë") is none
}

test "nobody is given a name with an invisible character" {
  expect broken_by_naming(each("Bo", "Bo\u{200b}"), each("Zoë\u{200b}", "B\no"))
    == "nobody is given a name with an invisible character"
  expect broken_by_naming("Bo\u{200b}", each("Bo\u{200b}", "Bo", "\u{feff}Bo\n")) is none
}

// The chief renames someone who has a colleague called Zoë.
fn broken_by_naming(was: UserName, became: UserName) -> Text? {
  var before = State {}, tx = change_by("chief")
  before.names.put(add_member(edit tx, "zoe"), "Zoë")
  before.names.put("not a member", "Withdrawn")
  renamed = add_member(edit tx, "renamed")
  before.names.put(renamed, was)
  broken_in(tx, before, db => db.names.put(renamed, became))
}
