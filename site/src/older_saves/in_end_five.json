{"learner":{"open":[],"streaks":[["past_opponent",2],["hung_at_end",1],["read_card_number",1],["wrong_scorer",1],["hung_at_points",2],["missed_last_card",2],["missed_biter",1],["wrong_row",1],["misread_gap",2],["counted_outside",3],["wrong_total",2],["misread_row",2],["miscounted_stones",2],["miscounted_hooks",1],["lost_hammer",2],["misplaced_blank",2]]},"board":{"ends":[{"scored":["red",3]},{"scored":["red",3]},{"scored":["yellow",2]},{"scored":["red",4]}]},"posted":[{"house":{"stones":[{"team":"red","distance":66,"bearing":29},{"team":"yellow","distance":238,"bearing":145},{"team":"red","distance":37,"bearing":177},{"team":"yellow","distance":230,"bearing":173},{"team":"red","distance":245,"bearing":197},{"team":"red","distance":11,"bearing":250},{"team":"yellow","distance":153,"bearing":304},{"team":"yellow","distance":127,"bearing":353}]},"count_lesson":"miscounted_stones","hang_lesson":"wrong_row","wrong_calls":[],"wrong_hooks":[],"is_players":false},{"house":{"stones":[{"team":"red","distance":38,"bearing":266},{"team":"yellow","distance":248,"bearing":194},{"team":"yellow","distance":156,"bearing":123},{"team":"red","distance":241,"bearing":136},{"team":"red","distance":103,"bearing":277},{"team":"red","distance":72,"bearing":151}]},"count_lesson":"miscounted_stones","hang_lesson":"wrong_row","wrong_calls":[],"wrong_hooks":[],"is_players":false},{"house":{"stones":[{"team":"yellow","distance":16,"bearing":314},{"team":"yellow","distance":240,"bearing":208},{"team":"red","distance":121,"bearing":297},{"team":"red","distance":242,"bearing":177},{"team":"red","distance":146,"bearing":118},{"team":"red","distance":248,"bearing":192},{"team":"yellow","distance":46,"bearing":39},{"team":"red","distance":97,"bearing":274},{"team":"red","distance":66,"bearing":9}]},"count_lesson":"wrong_scorer","hang_lesson":"wrong_row","wrong_calls":[],"wrong_hooks":[],"is_players":false},{"house":{"stones":[{"team":"yellow","distance":239,"bearing":178},{"team":"red","distance":48,"bearing":289},{"team":"yellow","distance":230,"bearing":142},{"team":"red","distance":233,"bearing":214},{"team":"yellow","distance":157,"bearing":124},{"team":"red","distance":86,"bearing":274},{"team":"yellow","distance":141,"bearing":214},{"team":"red","distance":29,"bearing":118},{"team":"red","distance":69,"bearing":88}]},"count_lesson":"miscounted_stones","hang_lesson":"wrong_total","wrong_calls":[],"wrong_hooks":[],"reading":{"lesson":"misread_row","question":{"past_end":2},"wrong_answers":[]},"is_players":true}],"current":{"house":{"stones":[{"team":"yellow","distance":100,"bearing":130},{"team":"yellow","distance":56,"bearing":299},{"team":"red","distance":244,"bearing":132},{"team":"red","distance":32,"bearing":18},{"team":"red","distance":14,"bearing":164},{"team":"yellow","distance":230,"bearing":224},{"team":"yellow","distance":237,"bearing":206},{"team":"yellow","distance":152,"bearing":269}]},"count_lesson":"wrong_scorer","hang_lesson":"miscounted_hooks","wrong_calls":[],"wrong_hooks":[],"is_players":true},"stage":"counting","is_takeover":true}