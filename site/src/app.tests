import test_tabs { css, open_tab }

with test_tabs

test "the plan names each base cabinet, and dimensions each wall" {
  tab = open_tab("/")
  expect tab.texts(css("main .layer-base .tag-code")).join(" ")
    == "U1884L REF36 B21R LS36 BWB15 SB33 DW24 DB18 DB21 RG30 B24"
  expect tab.texts(css("main .chain text")).join(" ")
    == "2 18 36 21 36 36 15 33 24 18 2 24 24 2 21 30 24 3"
  expect tab.texts(css("main .overall")) == [`Left wall 113"`, `Back wall 152"`, `Right wall 104"`]
}
