// Words an audit for a designer. Every example goes through recheck before it's written.
import ./audit { Audit, Outsider, Trend }
import ./backward { Falls }
import ./chart
import ./expression { Stat }
import ./formula { Combination, Formula, Range }
import ./recheck
import ./tally { Tally }
import ./turns { Class, Loss }
import ./upgrades { Upgrade }
import ./verdict { Problems, Verdict, has_failed, problems_in }
import ./worksheet

const max_listed = 5

// Returns the whole report, in pieces that are each printed with a line break after them.
pub fn sections(
  formula: Formula,
  audit: Audit,
  take outsiders: List<Outsider>,
  upgrades: [Upgrade],
  verdict: Verdict,
) -> List<Text> {
  var all: List<Text> = [range_findings(formula, audit)]
  for stat in Stat.all {
    if outsider_findings(outsiders, stat) is some(section) { all.push(section) }
  }

  // The charts can use this memory, which is some megabytes if there are thousands of enemies.
  drop(outsiders)

  if not upgrades.is_empty() { all.push(upgrade_findings(formula, upgrades)) }
  if not formula.enemies.is_empty() { all.push(chart.all(formula)) }
  all.push(last_line(verdict))
  all
}

fn range_findings(formula: Formula, audit: Audit) -> Text {
  problems = problems_in(audit)
  var report = Report { formula }
  report.overview(audit)
  report.heading("OVERFLOWS", problems.overflows == 0)
  report.overflows(audit)
  if problems.zero_divisions > 0 { report.heading("DIVISIONS BY ZERO", false) }
  report.zero_divisions(audit)
  report.heading("BACKWARD RESULTS", audit.trends.is_empty())
  for trend in audit.trends { report.backward(trend) }
  report.heading("USELESS UPGRADES", audit.trends.is_empty())
  for trend in audit.trends { report.stretches(trend) }
  report.text
}

// Returns none if there's no enemy to list under this stat. One that only leaves the level range is
// listed just if something goes wrong with it.
fn outsider_findings(outsiders: [Outsider], stat: Stat) -> Text? {
  var text = ""
  for outsider in outsiders {
    if outsider.stat != stat { continue }
    if stat is :level and not has_failed(outsider) { continue }

    var report = Report { formula: outsider.formula, margin: 1 }
    report.outsider(outsider)
    text.add(report.text)
  }

  if text.is_empty() { return none }
  "ENEMIES OUTSIDE THE {stat.name.upper_ascii()} RANGE\n{text}"
}

fn upgrade_findings(formula: Formula, upgrades: [Upgrade]) -> Text {
  var report = Report { formula, text: "WEAPON UPGRADES\n" }
  for upgrade in upgrades { report.upgrade(upgrade) }
  report.text
}

fn last_line(verdict: Verdict) -> Text {
  if verdict.passes() {
    return "PASSED: no overflows, divisions by zero or backward results."
  }

  "FAILED: {reasons(verdict).join(", ")}."
}

fn reasons(verdict: Verdict) -> List<Text> {
  // A failed audit always says why.
  claim result.is_empty() == verdict.passes()

  var found = problem_counts(verdict.in_ranges)
  for stat in Stat.all {
    count = verdict.failed_enemies.count(left => left == stat)
    if count > 0 {
      found.push(
        "problems with {count.with_noun("enemy", "enemies")} outside the {stat.name} range"
      )
    }
  }

  if verdict.worse_upgrades > 0 {
    found.push(verdict.worse_upgrades.with_noun("worse weapon upgrade"))
  }

  found
}

fn problem_counts(problems: Problems) -> List<Text> {
  claim result.is_empty() == problems.is_empty()

  var found = List<Text>()
  for (count, one, many) in [
    (problems.overflows, "overflow", "overflows"),
    (problems.zero_divisions, "division by zero", "divisions by zero"),
    (problems.backward_results, "backward result", "backward results"),
  ] {
    if count > 0 { found.push(count.with_noun(one, many)) }
  }

  found
}

// Joins the items that are listed, and counts the rest of the `total`.
fn listing(items: [Text], total: Int) -> Text {
  text = items.join(", ")
  if total == items.size { text } else { "{text}, and {(total - items.size).with_commas()} more" }
}

// Some runs of a stat's values, of which only the longest few are listed.
type Spans { longest: List<Range> = [], count: Int = 0 }

fn Spans.add(edit self, span: Range) {
  @count += 1
  @longest.insert(@longest.partition_point(kept => kept.size() >= span.size()), span)
  @longest.truncate(max_listed)
}

fn Spans.text(self) -> Text {
  in_order = @longest.sorted_by(span => span.low)
  listing(in_order.map(span => if span.size() == 1 { "{span.low}" } else { "{span}" }), @count)
}

type Report { formula: read Formula, margin: Size = 0, text: Text = "" }

fn Report.line(edit self, depth: Size, line: Str) {
  @text.add("{"  ".repeat(@margin + depth)}{line}\n")
}

fn Report.heading(edit self, title: Str, is_empty: Bool) {
  @text.add("\n{title}\n")
  if is_empty { @line(1, "None.") }
}

fn Report.worked(edit self, depth: Size, at: Combination) {
  for line in worksheet.lines(@formula, at) { @line(depth, line) }
}

fn Report.overview(edit self, audit: Audit) {
  count = @formula.combination_count().with_noun("combination")
  var ranges = Stat.all.map(stat => "{stat.name} {@formula.range(stat)}")
  if not @formula.elements.is_empty() { ranges.push(@formula.elements.size.with_noun("element")) }
  @line(0, "Tried {count} in {@formula.number_type.name}: {ranges.join(", ")}.")
  if audit.faults.damage is some(range) {
    @line(0, "Damage runs from {range.low} to {range.high}.")
  }
}

fn Report.outsider(edit self, outsider: Outsider) {
  counts = problem_counts(problems_in(outsider.found))
  summary = if has_failed(outsider) { counts.join(", ") } else { "nothing goes wrong" }
  @line(0, "{outsider.enemy.name}, at {outsider.enemy.stats_text()}: {summary}.")
  @overflows(outsider.found)
  @zero_divisions(outsider.found)
  for trend in outsider.found.trends {
    if trend.backward.count_to_fix() > 0 { @backward(trend) }
  }
}

fn Report.overflows(edit self, audit: Audit) {
  for step, tally in audit.faults.overflows {
    example = tally.largest else continue
    recheck.overflow(@formula, step, example.at)
    @fault(step, "is the first to overflow", tally.count, example.at)
  }
}

fn Report.zero_divisions(edit self, audit: Audit) {
  for step, tally in audit.faults.zero_divisions {
    example = tally.largest else continue
    recheck.zero_division(@formula, step, example.at)
    @fault(step, "divides by zero", tally.count, example.at)
  }
}

fn Report.fault(edit self, index: Size, what: Str, count: Int, at: Combination) {
  step = @formula.steps[index]
  @line(1, "Step `{step.name}` (line {step.line}) {what} in {count.with_noun("combination")}.")
  @line(2, "First at {worksheet.describe(@formula, at)}:")
  @worked(3, at)
}

fn Report.backward(edit self, trend: Trend) {
  (stat, found) = (trend.stat, trend.backward)
  more = if stat is :defense { "more" } else { "less" }
  if found.count() == 0 {
    return @line(1, "More {stat.name} never gives {more} damage.")
  }

  @line(1, "One more {stat.name} gives {more} damage in {found.count().with_noun("case")}.")
  behind = found.behind.with_noun("combination gives", "combinations give")
  @line(2, "{behind} {more} damage than some lower {stat.name} does.")
  @fall(stat, found.by_formula, "with no overflow")
  @fall(stat, found.by_overflow, "with an overflow")
  if found.healing > 0 {
    @line(2, "{found.healing.with_noun("case")} of healing, left out of the verdict.")
  }
}

fn Report.fall(edit self, stat: Stat, falls: Falls, cause: Str) {
  example = falls.tally.largest else return
  recheck.Fall { lower, before, after } = recheck.fall(@formula, stat, example)

  var places = Spans {}
  falls.each_place(@formula.range(stat), place => places.add(place))
  count = falls.tally.count.with_noun("case")
  @line(2, "{count} {cause}, on reaching {stat.name} {places.text()}.")
  @line(2, "In the worst, damage goes from {before} to {after}:")
  for each in [lower, example.at] {
    @line(3, worksheet.describe(@formula, each))
    @worked(4, each)
  }
}

fn Report.stretches(edit self, trend: Trend) {
  (stat, found, range) = (trend.stat, trend.stretches, @formula.range(trend.stat))
  if found.useless_moves == 0 {
    return @line(1, "One more {stat.name} never leaves the damage the same.")
  }

  moves = @formula.combination_count() / range.size() * (range.size() - 1)
  share = "{found.useless_moves.with_commas()} of {moves.with_noun("case")}"
  @line(1, "One more {stat.name} does nothing in {share}.")
  @dead_stretches(trend)
  @stretch(stat, found.at_bottom, "at the bottom of the range")
  @stretch(stat, found.in_middle, "in the middle of the range")
  @stretch(stat, found.at_top, "up to the top of the range")
}

fn Report.dead_stretches(edit self, trend: Trend) {
  var dead = Spans {}
  trend.stretches.each_dead(@formula.range(trend.stat), stretch => dead.add(stretch))
  if dead.count == 0 { return }

  var sentence =
    "Whatever the other stats are, nothing changes along {trend.stat.name} {dead.text()}"
  outsider_count = audit.outsider_count(@formula)
  if outsider_count > 0 {
    enemies = outsider_count.with_noun("enemy", "enemies")
    sentence.add(", except perhaps against {enemies} outside the ranges")
  }

  @line(2, "{sentence}.")
}

fn Report.stretch(edit self, stat: Stat, tally: Tally, place: Str) {
  example = tally.largest else return
  (stretch, damage) = recheck.stretch(@formula, stat, example)
  count = tally.count.with_noun("stretch", "stretches")
  @line(2, "{count} {place}. The longest stays at {damage} damage:")
  @line(3, worksheet.describe(@formula, example.at, (stat, stretch)))
}

fn Report.upgrade(edit self, upgrade: Upgrade) {
  counts = upgrade.counts()
  cases = counts.total().with_noun("case")
  classes = Class.all
    .filter(class => counts.get(class) > 0)
    .map(class => "{counts.get(class).with_commas()} {class.name}")
  @line(1, "{upgrade.from.name} to {upgrade.to.name}, {cases}: {classes.join(", ")}.")

  (fewer, more) = (counts.fewer_turns.with_commas(), counts.more_turns.with_commas())
  @line(2, "Fewer turns in {fewer}, more in {more}.")
  @enemies("Resisted by", upgrade, :resisted)
  @enemies("Worse against", upgrade, :worse)
  if counts.worst is some(loss) { @loss(upgrade, loss) }
}

fn Report.enemies(edit self, opening: Str, upgrade: Upgrade, class: Class) {
  var found = List<(Str, Int)>()
  for index, counts in upgrade.by_enemy {
    if counts.get(class) > 0 {
      found.push((@formula.enemies[index].name, counts.get(class)))
    }
  }

  if found.is_empty() { return }

  found.sort_by(((_, count)) => -count)
  listed = found.first_items(max_listed).map(((name, count)) => "{name} ({count.with_commas()})")
  @line(2, "{opening} {listing(listed, found.size)}.")
}

fn Report.loss(edit self, upgrade: Upgrade, loss: Loss) {
  (from, to, fight) = (upgrade.from, upgrade.to, loss.fight)
  (old_at, new_at) = recheck.loss(@formula, from, to, loss)
  place = "against {@formula.enemies[fight.enemy].name} at strength {fight.strength}"
  @line(2, "In the worst, {place}, a turn's damage goes from {loss.before} to {loss.after}:")
  for (weapon, at) in [(from, old_at), (to, new_at)] {
    strikes = weapon.strikes.with_noun("strike")
    @line(3, "{weapon.name}, {strikes}: {worksheet.describe(@formula, at)}")
    @worked(4, at)
  }
}
