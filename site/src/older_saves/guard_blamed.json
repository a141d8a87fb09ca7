{"learner":{"open":["counted_outside"],"streaks":[["counted_outside",0]]},"board":{"ends":[]},"posted":[],"current":{"house":{"stones":[{"team":"yellow","distance":238,"bearing":190},{"team":"red","distance":78,"bearing":235},{"team":"yellow","distance":112,"bearing":120},{"team":"red","distance":240,"bearing":150},{"team":"red","distance":156,"bearing":315},{"team":"yellow","distance":128,"bearing":40},{"team":"red","distance":28,"bearing":50}]},"count_lesson":"past_opponent","hang_lesson":"hung_at_end","wrong_calls":[{"call":{"scored":["red",4]},"cause":"counted_outside"}],"wrong_hooks":[],"is_players":true},"stage":"counting"}