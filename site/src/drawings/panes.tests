import ../rules/inches { figure }
import ../rules/samples { doorway, window }

fn described(opening: Opening) -> List<Text> {
  of(opening).map(it => [it.x.from, it.x.to, it.z.from, it.z.to].map(figure).join(" "))
}

test "a window has two panes inside its casing, and a doorway is clear down to the floor" {
  expect described(window(10, 30)) == ["12½ 37½ 44½ 61½", "12½ 37½ 62½ 79½"]
  expect described(doorway(10, 30)) == ["12½ 37½ 0 79½"]
}
