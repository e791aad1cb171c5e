numbers int16

power  = if attack <= 20 then attack * 3 else attack * 2 + 15
damage = min(max(power + level - defense, 1), 999)

range attack 1..30
range defense 0..5
range level 1..1
