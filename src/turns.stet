// Compares an upgrade's turn with that of the weapon it replaces, and counts the cases.
import ./formula { HitPoints, hits_to_defeat }
import ./healing
import ./numbers { Value }

// The report gives them in this order.
pub type Class = better | same | resisted | worse | unknown

// `damage` is for all of the weapon's strikes, so it needn't fit the game's type. `bonus` is the
// number of the element that it meets.
pub data Turn { damage: Int, has_overflow: Bool = false, bonus: Value = 0 }

fn Turn.heals(self) -> Bool { healing.heals(@bonus, @damage, @has_overflow) }

// `enemy` is a position in the formula's enemies.
pub data Fight { enemy: Size, strength: Value, level: Value }

// The turns of the old weapon, of the new one, and of the new one if it met the old one's element.
// A turn is none if it divides by zero.
pub data Case { fight: Fight, before: Turn?, after: Turn?, unresisted: Turn? }

// How much more the new weapon's turn does.
spec fn Case.gain(self) -> Int? { (try @after).damage - (try @before).damage }

pub fn Case.class(self) -> Class {
  claim match result {
    :better => @gain() is some(gain) and gain > 0
    :same => @gain() == 0
    :resisted | :worse => @gain() is some(gain) and gain < 0
    :unknown => @before is none or @after is none
  }

  claim (result is :resisted)
    == (@before is some(a)
      and @after is some(b)
      and b.damage < a.damage
      and not (a.has_overflow or b.has_overflow)
      and ((@unresisted is some(c) and a.damage <= c.damage and not c.has_overflow)
        or (a.bonus < 0 and b.bonus < 0 and a.damage <= 0)))

  // When the element made no difference, a loss is never excused if the old weapon hurt the enemy,
  // or met an element that can't heal.
  claim if @gain() is some(gain) and gain < 0 and @unresisted?.damage == @after?.damage {
    if @before is some(a) and (a.damage > 0 or a.bonus >= 0) { result is :worse }
  }

  (some(before), some(after)) = (@before, @after) else return :unknown
  if after.damage > before.damage { return :better }
  if after.damage == before.damage { return :same }
  if before.heals() and after.heals() { return :resisted }

  unresisted = @unresisted else return :worse
  if before.has_overflow or after.has_overflow or unresisted.has_overflow { return :worse }
  if unresisted.damage >= before.damage { :resisted } else { :worse }
}

// A worse case, and the damage of its two turns.
pub data Loss { fight: Fight, before: Int, after: Int }

fn Loss.rank(self) -> (Int, Int, Int, Int) {
  (@after - @before, @fight.enemy, @fight.strength, @fight.level)
}

pub type Counts {
  by_class: [Size; 5] = [0; 5],
  pub readonly fewer_turns: Size = 0,
  pub readonly more_turns: Size = 0,
  pub readonly worst: Loss? = none,
}
  // Worse cases always come with an example.
  claim (@worst is none) == (@by_class[Int(Class.worse)] == 0)

pub fn Counts.new() -> Counts { Counts {} }

pub fn Counts.get(self, class: Class) -> Size { @by_class[Int(class)] }

pub fn Counts.total(self) -> Int { Class.all.sum(class => @get(class)) }

// Says whether some number of turns defeats the enemy with one weapon, and not with the other.
spec fn wins_sooner(turn: Turn?, other: Turn?, hit_points: Int) -> Bool {
  (some(a), some(b)) = (turn, other) else return false
  any count: Int {
    count > 0 and count * b.damage < hit_points <= count * a.damage
  }
}

pub fn Counts.add(edit self, case: Case, hit_points: HitPoints) {
  // A case counts once, under its own class.
  claim every each: Class {
    @get(each) == (old self).get(each) + Int(each == case.class())
  }

  claim @fewer_turns == old @fewer_turns + Int(wins_sooner(case.after, case.before, hit_points))
  claim @more_turns == old @more_turns + Int(wins_sooner(case.before, case.after, hit_points))

  class = case.class()
  @by_class[Int(class)] += 1
  (some(before), some(after)) = (case.before, case.after) else return

  old_turns = hits_to_defeat(hit_points, before.damage)
  new_turns = hits_to_defeat(hit_points, after.damage)
  @fewer_turns += Int(is_fewer(new_turns, old_turns))
  @more_turns += Int(is_fewer(old_turns, new_turns))
  if class is :worse {
    @worst =
      worse_of(@worst, Loss { fight: case.fight, before: before.damage, after: after.damage })
  }
}

// None means never.
fn is_fewer(turns: Int?, other: Int?) -> Bool {
  count = turns else return false
  limit = other else return true
  count < limit
}

pub fn Counts.join(edit self, other: Counts) {
  claim every class: Class { @get(class) == (old self).get(class) + other.get(class) }

  for index, count in other.by_class { @by_class[index] += count }
  @fewer_turns += other.fewer_turns
  @more_turns += other.more_turns
  if other.worst is some(loss) { @worst = worse_of(@worst, loss) }
}

fn worse_of(so_far: Loss?, loss: Loss) -> Loss {
  if so_far is some(kept) and kept.rank() <= loss.rank() { kept } else { loss }
}
