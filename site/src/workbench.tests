import json
import test_tabs
import ./helpers { figures, open_page }

with test_tabs

test "the design is still there after a reload, and so is an Undo's result" {
  tab = open_page()
  tab.click("Lace")
  tab.press_in("Wing tip", "right")
  edited = figures(tab)
  tab.click("Dart")
  tab.click("Undo")
  tab.reload()
  expect figures(tab) == edited
}

test "a saved design that breaks the limits is replaced by the maple" {
  tab = open_page()
  dart = json.encode(Preset.dart.design())
  for (text, nut) in [(dart, "240"), (dart.replace("240", "0"), "95")] {
    tab.store(:local, "design", text)
    tab.reload()
    expect tab.value("Nut") == nut
  }
}
