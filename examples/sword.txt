# A sword formula with two bugs in it. Can you see them before the audit does?
numbers int32

# Past 500 attack, each point is meant to be worth a little less.
edge    = if attack <= 500 then attack else 495 + (attack - 500) * 3 / 4
power   = edge + (edge + level) / 32 * (edge * level / 32)
guarded = power * (512 - defense) * 24 / 512
boosted = round(guarded * element / 100)
damage  = min(max(boosted, 1), 9999)

range attack 1..999
range defense 0..511
range level 1..99

element resist 50
element neutral 100
element weak 200
element bane 1500

enemy "Slime"      hp 2400   defense 20  element weak
enemy "Iron Golem" hp 45000  defense 440 element resist
enemy "竜王"       hp 250000 defense 5   element bane
