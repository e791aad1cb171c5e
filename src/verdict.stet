// Decides whether an audit passes. Useless upgrades never fail it, since any cap makes some.
import ./audit { Audit, Outsider }
import ./expression { Stat }
import ./upgrades { Upgrade }

// What has to be fixed in the ranges, or in one enemy's own audit. Healing isn't counted.
pub data Problems { overflows: Int, zero_divisions: Int, backward_results: Int }

// For each enemy whose own audit failed, `failed_enemies` has the stat whose range it leaves.
pub data Verdict { in_ranges: Problems, failed_enemies: List<Stat>, worse_upgrades: Size }

pub fn judge(audit: Audit, outsiders: [Outsider], upgrades: [Upgrade]) -> Verdict {
  // An audit only passes if it found no overflow, no division by zero and no backward result but
  // healing, in the ranges or against any enemy, and no worse case of any weapon upgrade.
  claim result.passes()
    == (is_clean(audit)
      and every outsider in outsiders { is_clean(outsider.found) }
      and every upgrade in upgrades {
        every counts in upgrade.by_enemy { counts.get(:worse) == 0 }
      })

  failed_enemies = outsiders.filter_map(each => if has_failed(each) { each.stat } else { none })
  worse_upgrades = upgrades.count(upgrade => upgrade.counts().get(:worse) > 0)
  Verdict { in_ranges: problems_in(audit), failed_enemies, worse_upgrades }
}

pub fn Verdict.passes(self) -> Bool {
  @in_ranges.is_empty() and @failed_enemies.is_empty() and @worse_upgrades == 0
}

pub fn has_failed(outsider: Outsider) -> Bool { not problems_in(outsider.found).is_empty() }

pub fn problems_in(audit: Audit) -> Problems {
  claim result.is_empty() == is_clean(audit)

  Problems {
    overflows: audit.faults.overflows.sum(tally => tally.count),
    zero_divisions: audit.faults.zero_divisions.sum(tally => tally.count),
    backward_results: audit.trends.sum(trend => trend.backward.count_to_fix()),
  }
}

pub fn Problems.is_empty(self) -> Bool {
  @overflows <= 0 and @zero_divisions <= 0 and @backward_results <= 0
}

spec fn is_clean(audit: Audit) -> Bool {
  audit.faults.overflows.sum(tally => tally.count) <= 0
    and audit.faults.zero_divisions.sum(tally => tally.count) <= 0
    and audit.trends.sum(
      trend => trend.backward.by_formula.tally.count + trend.backward.by_overflow.tally.count
    ) <= 0
}
