{"learner":{"open":["miscounted_hooks"],"streaks":[["past_opponent",2],["hung_at_end",2],["read_card_number",2],["wrong_scorer",2],["hung_at_points",1],["missed_last_card",2],["missed_biter",2],["wrong_row",1],["misread_gap",2],["counted_outside",2],["wrong_total",2],["misread_row",2],["miscounted_stones",2],["miscounted_hooks",1],["lost_hammer",2],["misplaced_blank",1]]},"board":{"ends":[{"scored":["red",3]},{"scored":["red",2]},{"scored":["red",1]},{"scored":["red",2]},{"scored":["red",2]}]},"posted":[{"house":{"stones":[{"team":"yellow","distance":230,"bearing":151},{"team":"red","distance":25,"bearing":198},{"team":"red","distance":251,"bearing":206},{"team":"yellow","distance":99,"bearing":279},{"team":"red","distance":235,"bearing":172},{"team":"red","distance":57,"bearing":110},{"team":"yellow","distance":239,"bearing":139},{"team":"red","distance":42,"bearing":326}]},"count_lesson":"miscounted_stones","hang_lesson":"wrong_row","wrong_calls":[],"wrong_hooks":[],"is_players":false},{"house":{"stones":[{"team":"yellow","distance":144,"bearing":323},{"team":"yellow","distance":68,"bearing":3},{"team":"yellow","distance":121,"bearing":78},{"team":"yellow","distance":99,"bearing":355},{"team":"red","distance":42,"bearing":154},{"team":"red","distance":241,"bearing":221},{"team":"red","distance":10,"bearing":85},{"team":"yellow","distance":236,"bearing":169}]},"count_lesson":"wrong_scorer","hang_lesson":"wrong_row","wrong_calls":[],"wrong_hooks":[],"is_players":false},{"house":{"stones":[{"team":"red","distance":190,"bearing":30},{"team":"red","distance":234,"bearing":162},{"team":"yellow","distance":205,"bearing":300},{"team":"yellow","distance":235,"bearing":174},{"team":"red","distance":232,"bearing":203},{"team":"red","distance":209,"bearing":280},{"team":"yellow","distance":248,"bearing":140}]},"count_lesson":"missed_biter","hang_lesson":"wrong_row","wrong_calls":[],"wrong_hooks":[],"is_players":false},{"house":{"stones":[{"team":"red","distance":156,"bearing":30},{"team":"yellow","distance":243,"bearing":126},{"team":"yellow","distance":207,"bearing":180},{"team":"yellow","distance":207,"bearing":156},{"team":"yellow","distance":231,"bearing":235},{"team":"red","distance":209,"bearing":310},{"team":"red","distance":240,"bearing":224},{"team":"red","distance":190,"bearing":102}]},"count_lesson":"missed_biter","hang_lesson":"hung_at_points","wrong_calls":[],"wrong_hooks":[{"hook":{"at":["red",7]},"cause":"miscounted_hooks"}],"reading":{"lesson":"missed_last_card","question":{"total":"red"},"wrong_answers":[]},"is_players":true},{"house":{"stones":[{"team":"red","distance":247,"bearing":208},{"team":"yellow","distance":241,"bearing":223},{"team":"yellow","distance":87,"bearing":325},{"team":"yellow","distance":119,"bearing":340},{"team":"yellow","distance":101,"bearing":236},{"team":"red","distance":52,"bearing":244},{"team":"red","distance":37,"bearing":328},{"team":"yellow","distance":164,"bearing":196}]},"count_lesson":"wrong_scorer","hang_lesson":"miscounted_hooks","wrong_calls":[],"wrong_hooks":[],"reading":{"lesson":"read_card_number","question":{"total":"red"},"wrong_answers":[]},"is_players":true}],"current":{"house":{"stones":[{"team":"red","distance":247,"bearing":208},{"team":"yellow","distance":241,"bearing":223},{"team":"yellow","distance":87,"bearing":325},{"team":"yellow","distance":119,"bearing":340},{"team":"yellow","distance":101,"bearing":236},{"team":"red","distance":52,"bearing":244},{"team":"red","distance":37,"bearing":328},{"team":"yellow","distance":164,"bearing":196}]},"count_lesson":"wrong_scorer","hang_lesson":"miscounted_hooks","wrong_calls":[],"wrong_hooks":[],"reading":{"lesson":"read_card_number","question":{"total":"red"},"wrong_answers":[]},"is_players":true},"stage":"posted","is_takeover":true}