import ./helpers { crowded }
import ./samples

test "a kitchen that the page couldn't have made isn't read" {
  text = json.encode(samples.family_u())
  expect read(text) == samples.family_u()
  (good, bad) =
    each((`"width":120`, `"width":119`), ("trash_base", "glass_wall"), (`"sill":336`, `"sill":700`))
  expect read(text.replace(good, bad)) is none
}

test "a crowded kitchen reads back" (seed: u32) {
  expect read(json.encode(crowded(seed))) == crowded(seed)
}

test "an end wall's length is read only if it could have been entered" {
  (length, is_read) = each((191, false), (192, true), (3840, true), (3841, false))
  text = json.encode(samples.family_u()).replace(`"plumbing"`, "\"left_end\":{length},\"plumbing\"")
  expect (read(text) is not none) == is_read
}
