{"learner":{"open":["past_opponent"],"streaks":[["past_opponent",0],["hung_at_end",1]]},"board":{"ends":[{"scored":["red",2]}]},"posted":[{"house":{"stones":[{"team":"yellow","distance":238,"bearing":190},{"team":"red","distance":78,"bearing":235},{"team":"yellow","distance":112,"bearing":120},{"team":"red","distance":240,"bearing":150},{"team":"red","distance":156,"bearing":315},{"team":"yellow","distance":128,"bearing":40},{"team":"red","distance":28,"bearing":50}]},"count_lesson":"past_opponent","hang_lesson":"hung_at_end","wrong_calls":[{"call":{"scored":["red",3]},"cause":"past_opponent"}],"wrong_hooks":[],"is_players":true}],"current":{"house":{"stones":[{"team":"yellow","distance":238,"bearing":190},{"team":"red","distance":78,"bearing":235},{"team":"yellow","distance":112,"bearing":120},{"team":"red","distance":240,"bearing":150},{"team":"red","distance":156,"bearing":315},{"team":"yellow","distance":128,"bearing":40},{"team":"red","distance":28,"bearing":50}]},"count_lesson":"past_opponent","hang_lesson":"hung_at_end","wrong_calls":[{"call":{"scored":["red",3]},"cause":"past_opponent"}],"wrong_hooks":[],"is_players":true},"stage":"posted"}