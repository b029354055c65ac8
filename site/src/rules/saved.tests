import ./end_panels
import ./helpers { crowded }
import ./samples

test "a kitchen that the page couldn't have made isn't read" {
  text = json.encode(samples.family_u())
  expect read(text) == samples.family_u()
  (good, bad) =
    each((`"width":120`, `"width":119`), ("trash_base", "glass_wall"), (`"sill":336`, `"sill":700`))
  expect read(text.replace(good, bad)) is none
}

test "a crowded kitchen reads back" (seed: u32) {
  expect read(json.encode(crowded(seed))) == crowded(seed)
}

test "an end wall's length is read only if it could have been entered" {
  (length, is_read) = each((191, false), (192, true), (3840, true), (3841, false))
  text = json.encode(samples.family_u()).replace(`"plumbing"`, "\"left_end\":{length},\"plumbing\"")
  expect (read(text) is not none) == is_read
}

// The page wrote this before it ordered panels, skins, toe kick or handles.
const older_sample = [
  `{"room":{"shape":"u","left":{"length":904,"openings":[],"open_ends":["left"]},`,
  `"back":{"length":1216,"openings":[{"kind":"window","at":384,"width":320,"sill":336,`,
  `"top":656}],"plumbing":544,"open_ends":[]},"right":{"length":832,"openings":[],`,
  `"open_ends":[]},"left_corner":{"base":"susan","upper":"susan"},`,
  `"right_corner":{"base":"closed","upper":"susan"}},"rows":[{"bounds":{"from":0,"to":616},`,
  `"units":[{"product":{"kind":"fridge","width":288,"hinge":"left"},"at":160},`,
  `{"product":{"kind":"door_base","width":168,"hinge":"right"},"at":448}]},{"bounds":{"from":0,`,
  `"to":712},"units":[{"product":{"kind":"over_fridge","width":288,"hinge":"left"},"at":160},`,
  `{"product":{"kind":"wall","width":240,"hinge":"left"},"at":472}]},{"bounds":{"from":288,`,
  `"to":1024},"units":[{"product":{"kind":"trash_base","width":120,"hinge":"left"},"at":288},`,
  `{"product":{"kind":"sink_base","width":264,"hinge":"left"},"at":408},`,
  `{"product":{"kind":"dishwasher","width":192,"hinge":"left"},"at":672},`,
  `{"product":{"kind":"drawer_base","width":144,"hinge":"left"},"at":864}]},`,
  `{"bounds":{"from":192,"to":1024},"units":[{"product":{"kind":"wall","width":168,`,
  `"hinge":"left"},"at":192},{"product":{"kind":"glass_wall","width":288,"hinge":"left"},`,
  `"at":736}]},{"bounds":{"from":192,"to":832},"units":[{"product":{"kind":"drawer_base",`,
  `"width":168,"hinge":"left"},"at":208},{"product":{"kind":"range","width":240,"hinge":"left"},`,
  `"at":376},{"product":{"kind":"door_base","width":192,"hinge":"left"},"at":616}]},`,
  `{"bounds":{"from":192,"to":832},"units":[{"product":{"kind":"wall","width":168,`,
  `"hinge":"left"},"at":208},{"product":{"kind":"hood","width":240,"hinge":"left"},"at":376},`,
  `{"product":{"kind":"wall","width":216,"hinge":"left"},"at":616}]}],"style":{"handle":"bar",`,
  `"finish":"sage"}}`,
]

test "the opening sample reads back from an older file, and needs no panel" {
  kitchen = read(older_sample.join("")) else panic("it can be read")
  expect kitchen == samples.family_u() and end_panels.of(kitchen) == []
}
