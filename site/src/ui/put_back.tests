// Put back only returns a stint to the scene that it left, under names that still stand.
import test_tabs { BrowserTab, css }
import ./reading { open_scene }
import ./steps { ledger_rows, open_csv }

with test_tabs

const terns = "Player,Band,Instrument,From,To\nDi,Terns,Bass,1980,1984\nEd,Terns,Bass,1980,1984"

fn gulls_without_ann() -> BrowserTab {
  tab = open_scene("Gulls: Ann Bo Cy, 1980, 1984")
  tab.click("Remove Ann in Gulls from 1980")
  expect tab.is_visible("Put back")
  tab
}

test "a stint can't be put back in another town" {
  tab = gulls_without_ann()
  open_csv(tab, "a.csv", terns.bytes)
  tab.click("Replace")
  expect not tab.is_visible("Put back")
  expect ledger_rows(tab) == ["Di Terns Bass", "Ed Terns Bass"]
}

test "a replacement that's canceled leaves the offer working" {
  tab = gulls_without_ann()
  open_csv(tab, "a.csv", terns.bytes)
  tab.click("Cancel")
  tab.click("Put back")
  expect ledger_rows(tab) == ["Bo Gulls Guitar", "Cy Gulls Guitar", "Ann Gulls Guitar"]
}

test "a stint can't be put back under its band's old name, but Undo still reaches it" {
  tab = gulls_without_ann()
  tab.click("Correct Bo in Gulls from 1980")
  tab.type(css("#fix-band"), "Skuas")
  tab.click("Rename Gulls in every stint")
  tab.click("Save")
  expect not tab.is_visible("Put back")
  expect ledger_rows(tab) == ["Bo Skuas Guitar", "Cy Skuas Guitar"]
  for _ in 0..2 { tab.click("Undo") }
  expect ledger_rows(tab) == ["Ann Gulls Guitar", "Bo Gulls Guitar", "Cy Gulls Guitar"]
}

test "a second removal leaves both offers standing" {
  tab = gulls_without_ann()
  tab.click("Remove Bo in Gulls from 1980")
  expect tab.count("Put back") == 2
  tab.click(css(".toast:last-child button", text: "Put back"))
  expect ledger_rows(tab) == ["Cy Gulls Guitar", "Ann Gulls Guitar"]
}
