numbers int32

damage = max(attack * 2 + level - defense, 1) * element / 100

range attack 1..40
range defense 0..50
range level 1..2
range strength 5..7

element neutral 100
element weak 200

weapon "Flame Sword" attack 18 kind fire
weapon "Iron Sword" attack 20 from "Flame Sword"
weapon "Twin Blades" attack 14 strikes 2 from "Iron Sword"

enemy "Yeti" hp 100 defense 4 element neutral against fire weak
enemy "Golem" hp 100 defense 30 element neutral
