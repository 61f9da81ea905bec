import ./grouping { GroupFiles }
import ./helpers { between, exact, groups_csv, weights_csv }
import ./input

// The parts are those of the categories A, B, C and D.
fn equation(groups: [Text], parts: [Bounds]) -> Text {
  grouping = Grouping.new(
    GroupFiles { groups: input.read_groups(groups_csv(groups)) },
    input.read_weights(weights_csv(["2024-01 A=1 B=1 C=1 D=1"])),
    ["A", "B", "C", "D"],
  )

  change = Change.new(figure.round(bounds.total(parts, 40), 1), parts, grouping, 40)
  categories = List.filled_by(4, at => change.of_category(at, grouping).flagged_digits())
  totals = change.headline.parts.map(part => part.flagged_digits())
  "{categories.join(" + ")} = {totals.join(" + ")} = {change.headline.total.flagged_digits()}"
}

test "the groups are rounded first, and their categories follow" {
  parts = ["0.04", "0.03", "0.03", "0.02"].map(exact)
  expect equation(["X A", "Y B C D"], parts) == "0.0 + 0.1 + 0.0 + 0.0 = 0.0 + 0.1 = 0.1"
}

test "a tie goes to the group that's earlier in its file, and then to the baskets' earlier category" {
  expect equation(["Y D B", "X C A"], List.filled(4, exact("0.03")))
    == "0.0 + 0.1 + 0.0 + 0.0 = 0.1 + 0.0 = 0.1"
}

test "an unsettled group unsettles its categories, and no other group's" {
  parts: List<Bounds> = [
    between("0.1299", "0.1301"),
    exact("1"),
    between("0.1298", "0.13"),
    exact("2"),
  ]
  expect equation(["X A B", "Y C", "Z D"], parts)
    == "0.2? + 1.0? + 0.1? + 2.0 = 1.2? + 0.1? + 2.0 = 3.3"
}

test "categories in doubt leave their group settled" {
  close = between("0.1299", "0.1301")
  expect equation(["X A C", "Y B D"], [close, exact("1"), close, exact("2")])
    == "0.2? + 1.0 + 0.1? + 2.0 = 0.3 + 3.0 = 3.3"
}
