import sim
import tasks
import ./samples { any_file, formula_of }
import ./turns { Case, Counts, Fight, Turn }

fn report_of(formula: Formula) -> Text { range_findings(formula, audit.run(formula)) }

test "the plain version confirms every example, for made-up formulas" (_run: u32) {
  text = any_file()
  trace(text)
  expect report_of(formula.parse(text)).starts_with("Tried ")
}

test "a division by zero is named, and the fall across it is shown" {
  text = report_of(formula_of("int8", ["range attack -1..1", "damage = -6 / attack"]))
  expect text.contains("Step `damage` (line 3) divides by zero in 1 combination.")
  expect text.contains("damage goes from 6 to -6:\n      attack -1, defense 1, level 1\n")
}

test "only the longest dead stretches are listed, in order" {
  lines: List<Str> = ["range attack 0..30", "damage = min(attack / 2, 12)"]
  expect report_of(formula_of("int8", lines))
    .contains("nothing changes along attack 0..1, 2..3, 4..5, 6..7, 24..30, and 8 more.")
}

test "a small fall's place is listed beside a large one's" {
  lines: List<Str> = [
    "range attack 10..40",
    "damage = if attack == 15 then 0 else if attack > 37 then 74 - attack else attack",
  ]

  expect report_of(formula_of("int8", lines))
    .contains("4 cases with no overflow, on reaching attack 15, 38..40.")
}

type Forgery = nothing | overflow_step | zero_step | fall_size | stretch_size

test "a report isn't written if the plain version disagrees with an example" {
  made_up = formula_of("int8", [
    "range attack 1..9",
    "dip = if attack == 5 then 0 else 4",
    "big = attack * 15",
    "damage = dip + 0 / (attack - 1)",
  ])

  var found = audit.run(made_up)
  forgery = each(Forgery.all)
  match forgery {
    :nothing => {}
    :overflow_step => found.faults.overflows.swap(1, 2)
    :zero_step => found.faults.zero_divisions.swap(1, 2)
    :fall_size => if edit found.trends[0].backward.by_formula.tally.largest is some(it) {
      it.size += 1
    }
    :stretch_size => if edit found.trends[0].stretches.at_top.largest is some(it) { it.size = 7 }
  }

  sim.allow_panics(1)
  text = tasks.isolated(() => range_findings(made_up, found)) catch _ { "stopped" }
  expect (text == "stopped") == (forgery != :nothing)
}

test "a run that only divides by zero isn't listed as useless" {
  lines: List<Str> = ["range attack 0..30", "damage = min(attack, 26) + 0 / (attack / 10)"]
  expect report_of(formula_of("int8", lines)).contains("nothing changes along attack 26..30.")
}

const two_swords: List<Str> = [
  "damage = attack * (element - 1)",
  "range attack 1..2000",
  "range strength 1..1001",
  "element immune 1",
  "element plain 2",
  `weapon "Iron" attack 2`,
  `weapon "Flame" attack 0 strikes 2 kind fire from "Iron"`,
  `enemy "Imp" hp 9 defense 1 element plain against fire immune`,
]

test "an upgrade lists resisted cases before worse ones, and the most cases first" {
  made_up = formula_of(
    "int16",
    two_swords + ["element cursed 0", `enemy "Imp" hp 9 defense 1 element cursed`],
  )

  expect upgrade_findings(made_up, upgrades.compare(made_up)).starts_with("""
    WEAPON UPGRADES
      Iron to Flame, 2,002 cases: 1 better, 1 same, 1,000 resisted, 1,000 worse.
        Fewer turns in 0, more in 1,001.
        Resisted by Imp (1,000).
        Worse against Imp (999), Imp (1).
        In the worst, against Imp at strength 1001, a turn's damage goes from -1003 to -2002:
    """)
}

test "an upgrade's example isn't written if the plain version disagrees with it" {
  made_up = formula_of("int16", two_swords)

  // The first is true, the next two have a wrong damage, and the last is really resisted.
  (strength, before, after) = each((1, 3, 0), (1, 4, 0), (1, 3, 1), (2, 4, 0))
  case = Case {
    fight: Fight { enemy: 0, strength, level: 1 },
    before: Turn { damage: before },
    after: Turn { damage: after },
    unresisted: none,
  }

  var counts = Counts()
  counts.add(case, 9)
  forged = Upgrade { from: made_up.weapons[0], to: made_up.weapons[1], by_enemy: [counts] }

  sim.allow_panics(1)
  text = tasks.isolated(() => upgrade_findings(made_up, [forged])) catch _ { "stopped" }
  expect (text == "stopped") == ((strength, before, after) != (1, 3, 0))
}
