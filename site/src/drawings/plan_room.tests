import ../rules/catalog { Kind }
import ../rules/samples { furnished, unit }
import ../rules/survey { Survey }

test "nothing in the catalog leaves its mark past the end of the dashes" {
  var distances = List<Int>()
  for kind in Kind.all.filter(it => it.group != :corner) {
    for size in kind.sizes {
      kitchen = furnished(Room { shape: :one_wall }, back: [unit(kind, size, 0)])
      distances.extend(Survey(kitchen).jams.map(jam => jam.at.1))
    }
  }

  expect distances.max() is some(furthest) and furthest <= dashed_to
}
