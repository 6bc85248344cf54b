// A correction is open in one tab, while another changes the scene.
import test_tabs { BrowserTab, css, open_tab, wait }
import ../shorthand { stints_of }
import ./reading { open_scene }
import ./steps { open_csv, saved }

with test_tabs

const news = "The stint was changed in another tab, so your correction wasn't saved."

fn correcting_ann() -> BrowserTab {
  tab = open_scene("Gulls: Ann Bo, 1980, 1990")
  tab.click("Correct Ann in Gulls from 1980")
  tab.type(css("#fix-to"), "1984")
  tab
}

fn join_a_year_later(tab: BrowserTab, player: Str) {
  tab.click("Correct {player} in Gulls from 1980")
  tab.type(css("#fix-from"), "1981")
  tab.click("Save")
}

table Meanwhile | leaves: Str {
  replace       | "Rooks: Zed, 2000, 2001"
  correct       | "Gulls: Ann, 1981, 1990; Gulls: Bo, 1980, 1990"
  remove        | "Gulls: Bo, 1980, 1990"
  start_afresh  | "Rooks: Zed, 2000,"
}

test "a correction closes for good, and says why, once another tab has changed its stint" {
  set_time_limit(120s)
  (tab, meanwhile) = (correcting_ann(), each(Meanwhile.all))
  other = open_tab("/")
  match meanwhile {
    :replace => {
      open_csv(
        other,
        "Oban.csv",
        "Player,Band,Instrument,From,To\nZed,Rooks,Guitar,2000,2001".bytes,
      )
      other.click("Replace")
    }
    :correct => join_a_year_later(other, "Ann")
    :remove => other.click("Remove Ann in Gulls from 1980")
    :start_afresh => {
      for control in ["Scene", "Start a new scene", "Replace"] { other.click(control) }
      for (field, text) in [("player", "Zed"), ("band", "Rooks"), ("from", "2000")] {
        other.type(css("#new-{field}"), text)
      }

      other.click("Add")
    }
  }

  // The keeper may be away for a while.
  wait(30s)
  if tab.is_visible("Correct a stint") { tab.click("Save") }
  expect saved(tab).stints() == stints_of(meanwhile.leaves)
  expect not tab.is_visible("Correct a stint") and tab.is_visible(news)
}

test "a correction is saved though another tab has changed another stint" {
  tab = correcting_ann()
  join_a_year_later(open_tab("/"), "Bo")
  tab.click("Save")
  expect saved(tab).stints() == stints_of("Gulls: Ann, 1980, 1984; Gulls: Bo, 1981, 1990")
  expect not tab.is_visible("Correct a stint") and not tab.is_visible(news)
}
