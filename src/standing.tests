import ./plot { Beat }

fn between(beat: Beat, who: Person, whom: Person) -> Plot { Plot { beat, who, whom } }

fn Report.as_said(self) -> (List<Text>, Position?) {
  (@facts.map(fact => fact.statement.sentence()), @position)
}

test "a will only ends the couple that it's between" {
  will = each(Beat.bequest, Beat.spiteful_will)
  married: List<Plot> = [between(:wedding, :ken, :bev), between(:vanishing, :ken, :joyce)]
  expect who_is_with(married + [between(will, :joyce, :ken)], :bev).as_said()
    == (["Bev is married to Ken", "Ken has been given up for dead"], 0)
  expect who_is_with(married + [between(will, :bev, :ken)], :bev).as_said()
    == (["Bev isn't with anybody"], 2)
}

test "a will that ends no couple isn't why somebody is single" {
  will = between(:bequest, :bev, :ken)
  expect who_is_with([will], :bev).position is none
  expect who_is_with(
    [between(:romance, :ken, :bev), between(:jilting, :ken, :bev), will],
    :bev,
  ).position == 1
}

test "everybody who is gone is mentioned once, in the order named" {
  aired = [
    between(:wedding, :ken, :norris),
    Plot { beat: :affair, who: :ken, whom: :norris, other: :audrey },
    between(:arrest, :audrey, :joyce),
    between(:exile, :ken, :joyce),
    between(:vanishing, :norris, :joyce),
  ]

  sentences: List<Text> = [
    "Ken is married to Norris",
    "Ken is carrying on with Audrey",
    "Ken has gone to Canada",
    "Norris has been given up for dead",
    "Audrey is in prison",
  ]

  expect who_is_with(aired, :ken).as_said() == (sentences, 1)
}

test "an owner's scene is the last change of hands, and not a later fire" {
  fire = Plot { beat: :fire, who: :ken, place: :cafe }
  swindle = Plot { beat: :swindle, who: :ken, whom: :bev, place: :cafe }
  expect who_owns([fire], :cafe).as_said() == (["Ken owns the cafe"], none)
  expect who_owns([swindle, fire], :cafe).as_said() == (["Ken owns the cafe"], 0)
  expect who_owns([swindle, fire], :salon).as_said()
    == (["They haven't shown who owns the salon"], none)
}

test "she says that an owner is gone, even with no scene to explain" {
  aired = [Plot { beat: :fire, who: :ken, place: :cafe }, between(:arrest, :ken, :bev)]
  expect who_owns(aired, :cafe).as_said() == (["Ken owns the cafe", "Ken is in prison"], none)
}
