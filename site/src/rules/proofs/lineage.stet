// Why one pass, from the youngest plant to the oldest, counts every plant's heirs.
part of lineage

// Whether the flower has been counted for this plant, once the pass has come down to `done`.
spec fn is_counted(plants: [Plant], flower: Int, id: Int, done: Int) -> Bool {
  decreases max(flower, 0)
  claim if result { id <= flower }

  if flower == id { return true }
  parent = plants.get(flower)?.parent() else return false
  flower >= done and 0 <= parent < flower and is_counted(plants, parent, id, done)
}

spec fn counted(plants: [Plant], flowers: [Int], id: Int, done: Int) -> Int {
  flowers.count(flower => is_counted(plants, flower, id, done))
}

// A step of the pass hands the child's flowers on to its parent, which had none of them before.
proof fn one_is_handed_on(plants: [Plant], flower: Int, id: Int, child: Int) {
  require 0 <= child < plants.size
  decreases max(flower, 0)
  claim Int(is_counted(plants, flower, id, child))
    == Int(is_counted(plants, flower, id, child + 1)) + Int(
      plants[child].parent() == id
        and 0 <= id < child
        and is_counted(plants, flower, child, child + 1)
    )

  if plants.get(flower)?.parent() is some(parent) and 0 <= parent < flower {
    one_is_handed_on(plants, parent, id, child)
  }
}

proof fn all_are_handed_on(plants: [Plant], flowers: [Int], id: Int, child: Int) {
  require 0 <= child < plants.size
  claim counted(plants, flowers, id, child)
    == counted(plants, flowers, id, child + 1)
      + if plants[child].parent() == id and 0 <= id < child {
        counted(plants, flowers, child, child + 1)
      } else {
        0
      }

  if flowers.last() is some(last) {
    all_are_handed_on(plants, flowers[..flowers.size - 1], id, child)
    one_is_handed_on(plants, last, id, child)
  }
}

proof fn a_whole_pass_misses_none(plants: [Plant], flower: Int, id: Int) {
  decreases max(flower, 0)
  claim is_counted(plants, flower, id, 0) == runs_through(plants, flower, id)

  if plants.get(flower)?.parent() is some(parent) and 0 <= parent < flower {
    a_whole_pass_misses_none(plants, parent, id)
  }
}

proof fn a_line_goes_on_to_the_parent(plants: [Plant], flower: Int, id: Int, parent: Int) {
  require 0 <= parent < id < plants.size and plants[id].parent() == parent
  decreases max(flower, 0)
  claim if runs_through(plants, flower, id) { runs_through(plants, flower, parent) }

  if plants.get(flower)?.parent() is some(next) and 0 <= next < flower {
    a_line_goes_on_to_the_parent(plants, next, id, parent)
  }
}

proof fn counting_leaves_no_loose_end(heirs: [Int], meadow: Meadow, flowers: [Int]) {
  require counts_the_heirs(heirs, meadow.plants, flowers)
  claim has_no_loose_end(heirs, meadow.plants, flowers)

  plants = meadow.plants
  prove every id in 0..plants.size {
    if heirs[id] > 0 and plants[id].parent() is some(parent) { heirs[parent] > 0 }
  } by {
    if plants[id].parent() is some(next)
        and flowers.first_where(flower => runs_through(plants, flower, id)) is some(heir) {
      a_line_goes_on_to_the_parent(plants, heir, id, next)
    }
  }
}
