// Choosing a part on the stand, setting a panel aside, and going on.
import test_tabs { css, open_tab, wait }
import ./games { game_with }
import ./player { advice, finish_unaided, go_on, label, labels, open_game, press_keys, rows }

with test_tabs

test "a panel that's set aside comes back as it was left, even after a reload" {
  tab = open_tab("/")
  tab.click("Chest")
  expect rows(tab) == "EPCI_ OVDI_ LNSE_ EWCO_ RCSH_"
  expect labels(tab)[0] == "Pocket set aside" and labels(tab)[6] == "Chest on the loom"
  tab.click("Hint")
  tab.press("c")
  expect rows(tab) == "CEPIC DOVI_ SLNE_ CEWO_ SRCH_"

  tab.click("Pocket set aside")
  expect rows(tab) == "A_E I_R G_L"
  tab.reload()
  tab.click("Chest set aside")
  expect rows(tab) == "CEPIC DOVI_ SLNE_ CEWO_ SRCH_"
  expect tab.count(css("#loom .pin")) == 1 and tab.count(css("[data-place='0'] .pin")) == 1

  finish_unaided(tab)
  expect advice(tab) == "You wove CORAL" and labels(tab)[6] == "Chest CORAL 1 hint Reweave"
  expect tab.is_visible("1 of 7 panels sewn") and tab.count(css(".embroidered")) == 0
  expect tab.is_visible("Weave the pocket")
  go_on(tab)
  expect rows(tab) == "A_E I_R G_L"
}

test "a new robe is offered at six panels, and the gap can be filled later" {
  tab = open_game(game_with([0, 1, 2, 4, 5]))
  expect not tab.is_visible("Start a new robe")
  tab.click("Chest")
  finish_unaided(tab)
  expect advice(tab) == "You wove CORAL" and tab.is_visible("Weave the left side")
  tab.click("Start a new robe")
  expect rows(tab) == "M_I A_R I_N" and tab.is_visible("Robe 2")
  expect not tab.is_visible("Start a new robe")

  tab.click("Earlier robe")
  expect tab.count(css(".stand .embroidered")) == 0
  tab.click("Left side")
  expect rows(tab) == "_ESF _OOV _IEC _OLZ _WNH" and tab.is_visible("Robe 1")
  tab.reload()
  expect tab.is_visible("Robe 1") and labels(tab)[3] == "Left side on the loom"
  finish_unaided(tab)
  expect advice(tab) == "You wove GRACE, and the robe is finished"
  expect tab.is_visible("Robe 1") and tab.count(css(".stand .embroidered")) == 1

  tab.click("Weave robe 2’s pocket")
  wait(1s)
  expect rows(tab) == "M_I A_R I_N" and tab.is_visible("Robe 2") and tab.is_disabled("Later robe")
}

test "a part can be chosen by the keys, or on the robe itself, and is then ready to letter" {
  tab = open_tab("/")
  press_keys(tab, "a")
  match each("enter", "space", "robe") {
    "robe" => tab.click(css(".stand [data-part=skirt] .calico"))
    key => tab.press_in(label(:skirt), key)
  }

  expect labels(tab)[5] == "Skirt on the loom" and tab.is_focused(css("#bench"))
  tab.press("q")
  expect rows(tab).find('Q') is some(0..=4)
}

test "a click on a sewn part of the robe itself begins no reweaving, and forgets no step" {
  tab = open_tab("/")
  tab.click("Hint")
  press_keys(tab, "e l m")
  go_on(tab)
  tab.press("q")
  tab.point_at(css(".stand .robe"), 220.0, 250.0)
  tab.pointer_down()
  tab.pointer_up()
  expect rows(tab) == "TMQE DP_M SG_A ET_I" and not tab.is_disabled("Undo")
  expect labels(tab)[0] == "Pocket ELM 1 hint Reweave"
}

test "a part that's chosen while the last panel fades out stays on the loom" {
  tab = open_game(game_with([0]))
  tab.click("Weave the left sleeve")
  tab.click("Chest")
  expect tab.count(css(".leaving")) == 0
  wait(1s)
  expect labels(tab)[1] == "Left sleeve" and labels(tab)[6] == "Chest on the loom"
}
