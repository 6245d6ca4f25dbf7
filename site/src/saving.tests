// The texts here were copied from a browser. Pages that people have used wrote them, so they can't
// be changed to suit the program.
import test_tabs { css, role, wait }
import ./helpers/readings { figures }
import ./helpers/steps { open_page }
import ./helpers/stored { Stored }

with test_tabs

const ash = `{"ribs":[{"front":34,"back":-34},{"front":44,"back":-44},{"front":50,"back":-50},`
  + `{"front":44,"back":-44}],"tip":{"x":460,"y":0},"nut":100,"holes":[]}`

const maple = `{"ribs":[{"front":32,"back":-62},{"front":38,"back":-100},{"front":38,"back":-122},`
  + `{"front":24,"back":-116}],"tip":{"x":440,"y":-42},"nut":95,"holes":[]}`

const flake =
  `{"ribs":[{"front":70,"back":-70},{"front":100,"back":-100},{"front":105,"back":-105},`
    + `{"front":85,"back":-85}],"tip":{"x":340,"y":0},"nut":61,"holes":[]}`

const kept_id = "54271f9a-84d2-4e8f-b5b7-53124ad6e2d2"

const visit_and_time =
  `"visit":"70f39368-5ab3-4181-83e6-1b332ec71f9b","at":"2027-03-01T09:00:06.000252Z"`

// Each is a thing, its id and its text.
const left_behind: List<(Stored, Text, Text)> = [
  (:kept, kept_id, `{"id":"` + kept_id + `","number":1,"design":` + ash + `}`),
  (:distance, kept_id, "547"),
  (:champion, "717", `{"design":` + maple + `,"centimeters":717}`),
  (:challenges, "", `["mixed_bag"]`),
  (:backup, "mixed_bag", "met"),
  (:last_edit, "", `{"design":` + flake + "," + visit_and_time + `}`),
]

test "all that an earlier page saved still opens, and is left as it was" {
  set_time_limit(120s)
  earlier = open_page()
  for (thing, id, text) in left_behind { thing.write(earlier, text, id: id, is_heard: false) }
  earlier.close()
  wait(10s)

  tab = open_page(size: (1366, 800))
  expect tab.is_visible(role(:tab, "Challenges 1/7"))
  expect tab.value("Nut") == "61" and figures(tab)[1] == "544 mm²"
  tab.click("Race")
  expect tab.texts(css(".champion, .shelf li")) == ["Champion 7.17 m", "100 mg 5.47 m"]
  for (thing, id, text) in left_behind { expect thing.read(tab, id: id) == text }
  expect Stored.tab_design.read(tab) == flake
}
