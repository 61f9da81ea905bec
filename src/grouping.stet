// Which categories are published together.
import ./input { Basket, Invalid, Memberships }

// What groups.csv and aggregates.csv say. An edition needn't have either.
pub data GroupFiles { groups: Memberships? = none, aggregates: Memberships = Map() }

// The members are positions in the edition's list of categories, lowest first.
pub data Group { name: Text, members: List<Int> }

// The groups and aggregates that are shown, in their files' order.
pub type Grouping {
  pub readonly groups: List<Group>,
  pub readonly aggregates: List<Group>,
  seats: Map<Int, Seat>,
}

// Which group a category is in, and which of its members it is.
pub data Seat { group: Int, member: Int }

spec fn have_no_overlap(groups: Memberships) -> Bool {
  every name, members in groups {
    every other, others in groups {
      every category in members { other == name or not others.has(category) }
    }
  }
}

// `categories` are those that aren't waiting.
pub fn Grouping.new(files: GroupFiles, baskets: [Basket], categories: [Text]) -> Grouping {
  claim if succeeds and files.groups is some(groups) {
    have_no_overlap(groups) and every basket in baskets {
      every category, _ in basket.weights {
        any _, members in groups { members.has(category) }
      }
    }
  }

  listed = Set.of(baskets.flat_map(basket => basket.weights.keys()))
  check_known(files.aggregates, "aggregates.csv", listed)
  aggregates = shown(files.aggregates, categories)
  groups = files.groups else return Grouping { groups: [], aggregates, seats: Map() }

  check_known(groups, "groups.csv", listed)
  check_one_group_each(groups, listed)
  for name, _ in groups {
    if files.aggregates.has(name) {
      fail Invalid { message: "{name} is named in both groups.csv and aggregates.csv" }
    }
  }

  partition = shown(groups, categories)
  Grouping { groups: partition, aggregates, seats: seats(partition) }
}

pub fn Grouping.seat(self, category: Int) -> Seat {
  @seats.get(category) else panic("if there are groups, each category is in one")
}

fn check_known(groups: Memberships, file: Str, listed: Set<Text>) {
  for name, members in groups {
    for category in members {
      if not listed.has(category) {
        fail Invalid { message: "{file} puts {category} in {name}, but no basket lists it" }
      }
    }
  }
}

fn check_one_group_each(groups: Memberships, listed: Set<Text>) {
  claim if succeeds {
    have_no_overlap(groups) and every category in listed {
      any _, members in groups { members.has(category) }
    }
  }

  group_of = by_category(groups)
  for category in listed {
    if not group_of.has(category) { fail Invalid { message: "groups.csv leaves out {category}" } }
  }
}

fn by_category(groups: Memberships) -> Map<Text, Text> {
  claim if succeeds {
    every name, members in groups {
      every category in members { result.get(category) == name }
    }
  }

  claim if succeeds {
    every category, name in result { groups.get(name) is some(members) and members.has(category) }
  }

  var group_of = Map<Text, Text>()
  for name, members in groups {
    spec before = group_of
    for category in members {
      invariant every known, group in before { group_of.get(known) == group }
      invariant every done in members { _rest.has(done) or group_of.get(done) == name }

      if group_of.get(category) is some(other) {
        fail Invalid { message: "groups.csv puts {category} in both {other} and {name}" }
      }

      group_of[category] = name
    }
  }

  group_of
}

// Leaves out the categories that are waiting, and any group that has no others.
fn shown(groups: Memberships, categories: [Text]) -> List<Group> {
  var positions = Map<Text, Int>()
  for at, category in categories { positions[category] = at }

  groups
    .map((name, members) => Group {
      name,
      members: members.filter_map(category => positions.get(category)).sorted(),
    })
    .filter(group => not group.members.is_empty())
}

fn seats(groups: [Group]) -> Map<Int, Seat> {
  var found = Map<Int, Seat>()
  for at, group in groups {
    for member, category in group.members { found[category] = Seat { group: at, member } }
  }

  found
}
