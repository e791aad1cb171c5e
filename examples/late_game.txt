# A late-game formula with nothing wrong in it, and about 8 billion combinations.
numbers int32

edge    = if attack <= 5000 then attack else 5000 + (attack - 5000) / 2
veteran = 100 + level * 3
power   = round(edge * veteran / 100)
pierced = power * attack / (attack + defense)
skilled = round_up(pierced * (level + 50) / 40)
combo   = round(skilled * 115 / 100)
warded  = round_down(combo * 9 / 10)
boosted = round(warded * element / 100)
damage  = min(max(boosted, 1), 99999)

range attack 1..9999
range defense 0..999
range level 1..99

element absorb -100
element immune 0
element resist 50
element neutral 100
element weak 150
element frail 200
element bane 300
element doom 400
