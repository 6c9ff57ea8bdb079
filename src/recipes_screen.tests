import random
import ./grid { Square }
import ./helpers { one_each }
import ./layout { Station }
import ./screen_helpers { after, erase_line, galley }

test "a recipe is added, with the kitchen's spelling of its stations" {
  expect after("3aTea: fridge, PASS*2\r").screen.contains("Tea Fridge > Pass*2 0")
}

test "a new station has one spelling, however often a recipe names it" {
  expect after("3\r, wok, Wok\r2llsWok\r1").screen.contains("Fridge > Pass > wok > wok")
}

test "a station that only the baseline has keeps its spelling" {
  expect after("2llsWok\r5b2xlswok\r3\r, wok\r5").screen.contains("The same 1 order")
}

test "a recipe keeps to its station where a hand-written plan has two that differ only in case" {
  var plan = Plan { ..galley(), work: one_each(["FRIDGE"]) }
  plan.room.tiles.set(Square { x: 4, y: 1 }, :station(Station { name: "FRIDGE" }))
  expect after("3\r*2\r", plan).plan.work.recipes[0].line() == "Dish 1: FRIDGE*2"
}

test "no typing gives a plan two spellings of one station" (seed: u32) {
  var rng = random.new(seed), plan = galley()
  for number in 0..20 {
    names = List.filled_by(2, _ => ["wok", "Wok", "WOK", "pass", "Pass"][rng.below(5)])
    square = "l".repeat(rng.below(2))
    edits = [
      "2{square}s{erase_line}{names[0]}\r",
      "2{square}x",
      "3aTea {number}: {names.join(",")}\r",
      "3x",
      "5b",
      "5s",
    ]
    plan = after(edits[rng.below(edits.size)], plan).plan

    spellings = plan.room.station_names()
      + (plan.baseline else plan.room).station_names()
      + plan.work.recipes.flat_map(recipe => recipe.stages.map(stage => stage.station))
    expect Set.of(spellings).size == Set.of(spellings.map(name => name.lower_ascii())).size
  }
}

test "a recipe that's refused stays on the screen, to be corrected" {
  expect after("3aTea: Pass*0\r").screen.contains("from 1 to 999")
  expect after("3aTea: Pass*0\r\x7f4\r").screen.contains("Tea Pass*4 0")
}

test "the recipes explain a cooking time, and show it as it's typed" {
  expect after(each("3", "3a")).screen
    .contains("Oven*2+120 is 2 turns to load, 120 of cooking alone")
  expect after("3aStew: Pot*1+999, Pass\r").screen.contains("Stew Pot*1+999 > Pass 0")

  refused = after("3aBake: Oven*2+\r")
  expect refused.plan == galley() and refused.screen.contains("as in Oven*2+120.")
}
