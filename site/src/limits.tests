// The fields take every measurement that a plan can have, and refuse the rest.
import test_tabs { open_tab }
import ./helpers { enter, notice_texts }

with test_tabs

test "a measurement just beyond its limits is refused, and leaves nothing to undo" {
  (field, typed, complaint) = each(
    ("Distance", "9.9", "Distance has to be from 10 to 250 cm."),
    ("Tilt down", "71", "Tilt down has to be from 0 to 70 °."),
    ("Table depth", "240.1", "Table depth has to be from 30 to 240 cm."),
    ("Height", "0.9", "Height has to be from 1 to 60 cm."),
    ("Label height", "15.1", "Label height has to be from 1 to 15 cm."),
    ("From front", "55.1", "From front has to be from 0 to 55 cm."),
  )
  tab = open_tab("/")
  enter(tab, field, typed)
  expect notice_texts(tab) == [complaint] and tab.is_disabled("Undo")
}

test "a measurement at its very limit is accepted" {
  (field, typed) =
    each(("Distance", "10"), ("Tilt down", "70"), ("Table depth", "240"), ("Height", "1"))
  tab = open_tab("/")
  enter(tab, field, typed)
  expect tab.value(field) == typed and tab.is_enabled("Undo") and notice_texts(tab) == []
}
