// Opens each dialog that shows a draft or a policy, in windows from a laptop's to a zoomed phone's.
import test_tabs { BrowserTab, css }
import server/scenarios
import ../share/pricing { home }
import ../share/rates { two_band_rates }
import ./main { play }
import ./office { drafted, due_soon, insure, office_with }
import ./publishing { is_in_sight, many_changes }

const windows: List<(Int, Int)> = [(1366, 650), (390, 700), (667, 320), (320, 256)]

fn expect_to_open_at_top(tab: BrowserTab, button: Str) {
  for (width, height) in windows {
    tab.resize(width, height)
    tab.press_in(button, "enter")
    expect is_in_sight(tab, css("dialog[open] h2"), height)
    tab.press("escape")
  }
}

test "each of a draft's dialogs opens at its top, in any window" with scenarios, test_tabs {
  set_time_limit(2m)
  play(() => {
    (ada, ann) = office_with(two_band_rates())
    _ = insure(ann, "Iris", home(2007, :masonry), starts: due_soon)
    tab = ada.open_tab("/drafts/{drafted(ada, "Book 2", many_changes())}")
    expect_to_open_at_top(tab, each("Publish…", "Iris", "Delete"))
  })
}

test "each of a policy's dialogs opens at its top, in any window" with scenarios, test_tabs {
  set_time_limit(2m)
  play(() => {
    ann = office_with(two_band_rates()).1
    number = insure(ann, "Iris", home(2010, :masonry), starts: due_soon)
    tab = ann.open_tab("/policies/{number}")
    for button in ["Correct details", "Cancel policy"] { expect_to_open_at_top(tab, button) }

    tab.click("Renew…")
    tab.type("Year built", "1950")
    expect_to_open_at_top(tab, "Renew for a year")
  })
}
