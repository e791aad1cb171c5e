const first_fight = Fight { enemy: 0, strength: 1, level: 1 }

fn case_of(before: Int?, after: Int?, unresisted: Int?, fight: Fight = first_fight) -> Case {
  Case {
    fight,
    before: before.map(damage => Turn { damage }),
    after: after.map(damage => Turn { damage }),
    unresisted: unresisted.map(damage => Turn { damage }),
  }
}

test "a turn that does less is only resisted if the old element would make it all up" {
  expect case_of(10, 9, each(10, 11)).class() == :resisted
  expect case_of(10, each(3, 9), 9).class() == :worse
  expect case_of(-5, -10, -10).class() == :worse
  expect case_of(10, 10, 3).class() == :same
  expect case_of(10, 11, 3).class() == :better
}

test "a division by zero only makes a case unknown if one of the weapons meets it" {
  expect case_of(none, 9, 10).class() == :unknown
  expect case_of(10, none, 10).class() == :unknown
  expect [9, 10, 11].map(after => case_of(10, after, none).class()) == [:worse, :same, :better]
}

test "an overflow in any of the three workings stops a case from being resisted, and no more" {
  (after, class) = each((9, Class.worse), (10, Class.same), (11, Class.better))
  spoiled = each(0..3)
  case = Case {
    fight: first_fight,
    before: Turn { damage: 10, has_overflow: spoiled == 0 },
    after: Turn { damage: after, has_overflow: spoiled == 1 },
    unresisted: Turn { damage: 12, has_overflow: spoiled == 2 },
  }

  expect case.class() == class
}

test "a turn that does less is also resisted if both weapons heal, whatever the third working does" {
  (healing, more) = (Turn { damage: each(0, -5), bonus: -1 }, Turn { damage: -9, bonus: -2 })
  (before, after, class) = each(
    (healing, more, Class.resisted),
    (Turn { ..healing, damage: 1 }, more, Class.worse),
    (Turn { ..healing, bonus: 0 }, more, Class.worse),
    (Turn { ..healing, has_overflow: true }, more, Class.worse),
    (healing, Turn { ..more, bonus: 0 }, Class.worse),
    (healing, Turn { ..more, has_overflow: true }, Class.worse),
    (healing, healing, Class.same),
    (more, healing, Class.better),
  )

  unresisted: Turn? = each(none, more, Turn { ..more, has_overflow: true })
  expect Case { fight: first_fight, before, after, unresisted }.class() == class
}

// Returns the counts of fewer turns and more, against 100 hp.
fn turns_of(before: Int?, after: Int?) -> (Int, Int) {
  var counts = Counts()
  counts.add(case_of(before, after, after), 100)
  (counts.fewer_turns, counts.more_turns)
}

test "never is more turns than any number, and equals never" {
  expect turns_of(49, 50) == (1, 0) and turns_of(50, 49) == (0, 1) and turns_of(50, 99) == (0, 0)
  expect turns_of(0, 1) == (1, 0) and turns_of(1, -3) == (0, 1) and turns_of(0, -3) == (0, 0)
  expect turns_of(none, 1) == (0, 0) and turns_of(1, none) == (0, 0)
  expect turns_of(99, 99 * 4_294_967_295) == (1, 0)
}

test "the worst is the largest loss, and a tie goes by enemy, then strength, then level" {
  winner = Fight { enemy: 1, strength: 5, level: 5 }
  var cases = [
    case_of(10, 5, 5, winner),
    each(
      case_of(10, 6, 6),
      case_of(10, 0, 10),
      case_of(20, 15, 15, Fight { enemy: 2, strength: 1, level: 1 }),
      case_of(20, 15, 15, Fight { enemy: 1, strength: 6, level: 1 }),
      case_of(20, 15, 15, Fight { enemy: 1, strength: 5, level: 6 }),
    ),
  ]

  if each(false, true) { cases.reverse() }

  var added = Counts(), joined = Counts()
  for case in cases {
    var alone = Counts()
    alone.add(case, 100)
    joined.join(alone)
    added.add(case, 100)
  }

  expect added.worst == Loss { fight: winner, before: 10, after: 5 }
  expect added.total() == 2 and joined == added
}
