import ./helpers { groups_csv, problem, weights_csv }

// Pets is waiting.
fn grouping_of(groups: [Text], aggregates: [Text] = []) -> Grouping {
  files = GroupFiles {
    groups: input.read_groups(groups_csv(groups)),
    aggregates: input.read_groups(groups_csv(aggregates)),
  }

  baskets = input.read_weights(weights_csv(["2024-01 Tea=1 Rent=1 Jam=0", "2030-01 Pets=1"]))
  Grouping.new(files, baskets, ["Tea", "Rent", "Jam"])
}

test "groups keep their file's order, and their categories keep the baskets'" {
  found = grouping_of(["Rent Rent", "Food Jam Pets", "Food Tea"], ["Core Jam Rent", "Sweet Jam"])
  expect found.groups
    == [Group { name: "Rent", members: [1] }, Group { name: "Food", members: [0, 2] }]
  expect found.aggregates
    == [Group { name: "Core", members: [1, 2] }, Group { name: "Sweet", members: [2] }]
}

test "a group whose categories are all waiting isn't shown" {
  found = grouping_of(["Animals Pets", "Rest Tea Rent Jam"], ["New Pets"])
  expect found.groups.map(group => group.name) == ["Rest"] and found.aggregates == []
}

test "each category that any basket lists is in exactly one group" {
  expect problem(() => grouping_of(["All Tea Rent Jam"])) == "groups.csv leaves out Pets"
  expect problem(() => grouping_of(["All Tea Rent Pets"])) == "groups.csv leaves out Jam"
  expect problem(() => grouping_of([])) == "groups.csv leaves out Tea"
  expect problem(() => grouping_of(["All Tea Rent Jam Pets", "Animals Pets"]))
    == "groups.csv puts Pets in both All and Animals"
}

test "a category that's in no basket is refused, in either file" {
  expect problem(() => grouping_of(["All Tea Rnet Jam Pets"]))
    == "groups.csv puts Rnet in All, but no basket lists it"
  expect problem(() => grouping_of(["All Tea Rent Jam Pets"], ["Core tea"]))
    == "aggregates.csv puts tea in Core, but no basket lists it"
}

test "no name is in both files, even if it wouldn't be shown" {
  name = each("Animals", "Rest")
  expect problem(() => grouping_of(["Animals Pets", "Rest Tea Rent Jam"], ["{name} Pets"]))
    == "{name} is named in both groups.csv and aggregates.csv"
}
