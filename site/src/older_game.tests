// Games that older pages saved, in which Red is too far ahead to have room for a big end.
import test_tabs { css }
import ./player { cards, count_by_eye, drawn_distances, hook, play_end }
import ./saves { open_saved_text }

with test_tabs

// A faultless second game, from before there were big ends.
const four_ends = `{"house":{"stones":[{"team":"red","distance":66,"bearing":29},`
  + `{"team":"yellow","distance":238,"bearing":145},{"team":"red","distance":37,"bearing":177},`
  + `{"team":"yellow","distance":230,"bearing":173},{"team":"red","distance":245,"bearing":197},`
  + `{"team":"red","distance":11,"bearing":250},{"team":"yellow","distance":153,"bearing":304},`
  + `{"team":"yellow","distance":127,"bearing":353}]},"count_lesson":"miscounted_stones",`
  + `"hang_lesson":"wrong_row","wrong_calls":[],"wrong_hooks":[],"is_players":false},`
  + `{"house":{"stones":[{"team":"red","distance":38,"bearing":266},{"team":"yellow",`
  + `"distance":248,"bearing":194},{"team":"yellow","distance":156,"bearing":123},{"team":"red",`
  + `"distance":241,"bearing":136},{"team":"red","distance":103,"bearing":277},{"team":"red",`
  + `"distance":72,"bearing":151}]},"count_lesson":"miscounted_stones","hang_lesson":"wrong_row",`
  + `"wrong_calls":[],"wrong_hooks":[],"is_players":false},{"house":{"stones":[{"team":"yellow",`
  + `"distance":16,"bearing":314},{"team":"yellow","distance":240,"bearing":208},{"team":"red",`
  + `"distance":121,"bearing":297},{"team":"red","distance":242,"bearing":177},{"team":"red",`
  + `"distance":146,"bearing":118},{"team":"red","distance":248,"bearing":192},{"team":"yellow",`
  + `"distance":46,"bearing":39},{"team":"red","distance":97,"bearing":274},{"team":"red",`
  + `"distance":66,"bearing":9}]},"count_lesson":"wrong_scorer","hang_lesson":"wrong_row",`
  + `"wrong_calls":[],"wrong_hooks":[],"is_players":false},{"house":{"stones":[{"team":"yellow",`
  + `"distance":239,"bearing":178},{"team":"red","distance":48,"bearing":289},{"team":"yellow",`
  + `"distance":230,"bearing":142},{"team":"red","distance":233,"bearing":214},{"team":"yellow",`
  + `"distance":157,"bearing":124},{"team":"red","distance":86,"bearing":274},{"team":"yellow",`
  + `"distance":141,"bearing":214},{"team":"red","distance":29,"bearing":118},{"team":"red",`
  + `"distance":69,"bearing":88}]},"count_lesson":"miscounted_stones","hang_lesson":"wrong_total",`
  + `"wrong_calls":[],"wrong_hooks":[],"reading":{"lesson":"misread_row","question":{"past_end":2},`
  + `"wrong_answers":[]},"is_players":true}`

const in_end_five = `{"learner":{"open":[],"streaks":[["past_opponent",2],`
  + `["hung_at_end",1],["read_card_number",1],["wrong_scorer",1],["hung_at_points",2],`
  + `["missed_last_card",2],["missed_biter",1],["wrong_row",1],["misread_gap",2],`
  + `["counted_outside",3],["wrong_total",2],["misread_row",2],["miscounted_stones",2],`
  + `["miscounted_hooks",1],["lost_hammer",2],["misplaced_blank",2]]},`
  + `"board":{"ends":[{"scored":["red",3]},{"scored":["red",3]},{"scored":["yellow",2]},`
  + `{"scored":["red",4]}]},"posted":[`
  + four_ends
  + `],"current":{"house":{"stones":[{"team":"yellow","distance":100,"bearing":130},`
  + `{"team":"yellow","distance":56,"bearing":299},{"team":"red","distance":244,"bearing":132},`
  + `{"team":"red","distance":32,"bearing":18},{"team":"red","distance":14,"bearing":164},`
  + `{"team":"yellow","distance":230,"bearing":224},{"team":"yellow","distance":237,"bearing":206},`
  + `{"team":"yellow","distance":152,"bearing":269}]},"count_lesson":"wrong_scorer",`
  + `"hang_lesson":"miscounted_hooks","wrong_calls":[],"wrong_hooks":[],"is_players":true},`
  + `"stage":"counting","is_takeover":true}`

const in_end_six = `{"learner":{"open":[],"streaks":[["past_opponent",2],`
  + `["hung_at_end",1],["read_card_number",2],["wrong_scorer",2],["hung_at_points",2],`
  + `["missed_last_card",2],["missed_biter",1],["wrong_row",1],["misread_gap",2],`
  + `["counted_outside",3],["wrong_total",2],["misread_row",2],["miscounted_stones",2],`
  + `["miscounted_hooks",2],["lost_hammer",2],["misplaced_blank",2]]},`
  + `"board":{"ends":[{"scored":["red",3]},{"scored":["red",3]},{"scored":["yellow",2]},`
  + `{"scored":["red",4]},{"scored":["red",2]}]},"posted":[`
  + four_ends
  + `,{"house":{"stones":[{"team":"yellow","distance":100,"bearing":130},{"team":"yellow",`
  + `"distance":56,"bearing":299},{"team":"red","distance":244,"bearing":132},{"team":"red",`
  + `"distance":32,"bearing":18},{"team":"red","distance":14,"bearing":164},{"team":"yellow",`
  + `"distance":230,"bearing":224},{"team":"yellow","distance":237,"bearing":206},{"team":"yellow",`
  + `"distance":152,"bearing":269}]},"count_lesson":"wrong_scorer",`
  + `"hang_lesson":"miscounted_hooks","wrong_calls":[],"wrong_hooks":[],`
  + `"reading":{"lesson":"read_card_number","question":{"total":"yellow"},"wrong_answers":[]},`
  + `"is_players":true}],"current":{"house":{"stones":[{"team":"yellow","distance":209,`
  + `"bearing":132},{"team":"yellow","distance":230,"bearing":165},{"team":"red","distance":89,`
  + `"bearing":301},{"team":"red","distance":233,"bearing":224},{"team":"red","distance":189,`
  + `"bearing":117}]},"count_lesson":"missed_biter","hang_lesson":"wrong_row","wrong_calls":[],`
  + `"wrong_hooks":[],"is_players":true},"stage":"counting","is_takeover":true}`

test "a game that was saved in end 6 keeps its stones, and goes without a big end" {
  tab = open_saved_text(in_end_six)
  expect tab.is_visible("End 6 of 8")
  expect drawn_distances(tab, "Red").map(cm => cm.round()) == [89.0, 189.0, 233.0]
  expect drawn_distances(tab, "Yellow").map(cm => cm.round()) == [209.0, 230.0]
  expect play_end(tab).button() == "Red scores 2"
  for _ in 7..=8 {
    tab.click("Next end")
    expect play_end(tab).points <= 4
  }
}

test "a game that was saved in end 5 goes on to a big sixth end" {
  tab = open_saved_text(in_end_five)
  expect tab.is_visible("End 5 of 8") and play_end(tab).button() == "Red scores 2"
  tab.click("Next end")
  count = play_end(tab)
  expect count.team == "Yellow" and count.points >= 5
}

// A second game with end 5 finished, in which she hung card 4 one hook short.
const ten_to_nothing = `{"learner":{"open":["miscounted_hooks"],`
  + `"streaks":[["past_opponent",2],["hung_at_end",2],["read_card_number",2],["wrong_scorer",2],`
  + `["hung_at_points",1],["missed_last_card",2],["missed_biter",2],["wrong_row",1],["misread_gap",`
  + `2],["counted_outside",2],["wrong_total",2],["misread_row",2],["miscounted_stones",2],`
  + `["miscounted_hooks",1],["lost_hammer",2],["misplaced_blank",1]]},`
  + `"board":{"ends":[{"scored":["red",3]},{"scored":["red",2]},{"scored":["red",1]},`
  + `{"scored":["red",2]},{"scored":["red",2]}]},"posted":[{"house":{"stones":[{"team":"yellow",`
  + `"distance":230,"bearing":151},{"team":"red","distance":25,"bearing":198},{"team":"red",`
  + `"distance":251,"bearing":206},{"team":"yellow","distance":99,"bearing":279},{"team":"red",`
  + `"distance":235,"bearing":172},{"team":"red","distance":57,"bearing":110},{"team":"yellow",`
  + `"distance":239,"bearing":139},{"team":"red","distance":42,"bearing":326}]},`
  + `"count_lesson":"miscounted_stones","hang_lesson":"wrong_row","wrong_calls":[],`
  + `"wrong_hooks":[],"is_players":false},{"house":{"stones":[{"team":"yellow","distance":144,`
  + `"bearing":323},{"team":"yellow","distance":68,"bearing":3},{"team":"yellow","distance":121,`
  + `"bearing":78},{"team":"yellow","distance":99,"bearing":355},{"team":"red","distance":42,`
  + `"bearing":154},{"team":"red","distance":241,"bearing":221},{"team":"red","distance":10,`
  + `"bearing":85},{"team":"yellow","distance":236,"bearing":169}]},"count_lesson":"wrong_scorer",`
  + `"hang_lesson":"wrong_row","wrong_calls":[],"wrong_hooks":[],"is_players":false},`
  + `{"house":{"stones":[{"team":"red","distance":190,"bearing":30},{"team":"red","distance":234,`
  + `"bearing":162},{"team":"yellow","distance":205,"bearing":300},{"team":"yellow","distance":235,`
  + `"bearing":174},{"team":"red","distance":232,"bearing":203},{"team":"red","distance":209,`
  + `"bearing":280},{"team":"yellow","distance":248,"bearing":140}]},"count_lesson":"missed_biter",`
  + `"hang_lesson":"wrong_row","wrong_calls":[],"wrong_hooks":[],"is_players":false},`
  + `{"house":{"stones":[{"team":"red","distance":156,"bearing":30},{"team":"yellow",`
  + `"distance":243,"bearing":126},{"team":"yellow","distance":207,"bearing":180},{"team":"yellow",`
  + `"distance":207,"bearing":156},{"team":"yellow","distance":231,"bearing":235},{"team":"red",`
  + `"distance":209,"bearing":310},{"team":"red","distance":240,"bearing":224},{"team":"red",`
  + `"distance":190,"bearing":102}]},"count_lesson":"missed_biter","hang_lesson":"hung_at_points",`
  + `"wrong_calls":[],"wrong_hooks":[{"hook":{"at":["red",7]},"cause":"miscounted_hooks"}],`
  + `"reading":{"lesson":"missed_last_card","question":{"total":"red"},"wrong_answers":[]},`
  + `"is_players":true},{"house":{"stones":[{"team":"red","distance":247,"bearing":208},`
  + `{"team":"yellow","distance":241,"bearing":223},{"team":"yellow","distance":87,"bearing":325},`
  + `{"team":"yellow","distance":119,"bearing":340},{"team":"yellow","distance":101,"bearing":236},`
  + `{"team":"red","distance":52,"bearing":244},{"team":"red","distance":37,"bearing":328},`
  + `{"team":"yellow","distance":164,"bearing":196}]},"count_lesson":"wrong_scorer",`
  + `"hang_lesson":"miscounted_hooks","wrong_calls":[],"wrong_hooks":[],`
  + `"reading":{"lesson":"read_card_number","question":{"total":"red"},"wrong_answers":[]},`
  + `"is_players":true}],"current":{"house":{"stones":[{"team":"red","distance":247,"bearing":208},`
  + `{"team":"yellow","distance":241,"bearing":223},{"team":"yellow","distance":87,"bearing":325},`
  + `{"team":"yellow","distance":119,"bearing":340},{"team":"yellow","distance":101,"bearing":236},`
  + `{"team":"red","distance":52,"bearing":244},{"team":"red","distance":37,"bearing":328},`
  + `{"team":"yellow","distance":164,"bearing":196}]},"count_lesson":"wrong_scorer",`
  + `"hang_lesson":"miscounted_hooks","wrong_calls":[],"wrong_hooks":[],`
  + `"reading":{"lesson":"read_card_number","question":{"total":"red"},"wrong_answers":[]},`
  + `"is_players":true},"stage":"posted","is_takeover":true}`

test "a game that was saved at Red 10, Yellow 0 practices the hooks on a big sixth end" {
  tab = open_saved_text(ten_to_nothing)
  expect cards(tab, "Red") == [("1", 3), ("2", 5), ("3", 6), ("4", 8), ("5", 10)]
  expect cards(tab, "Yellow").is_empty() and tab.count(css(".skills .lit")) == 28
  expect tab.texts(css(".skills .practicing")) == ["One point, one hook"]

  tab.click("Next end")
  count = count_by_eye(tab)
  expect count.team == "Yellow" and 5 <= count.points <= 8
  tab.click(count.button())
  expect tab.is_visible("Practice: One point, one hook")
  tab.click(hook("Yellow", count.points))
  expect tab.count(css(".skills .practicing .lit")) == 2
}
