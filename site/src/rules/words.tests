expect [1, 2, 3, 4, 5, 6].map(strokes => score_name(strokes, 3))
  == ["Ace!", "Birdie!", "Par", "Bogey", "Double bogey", "In at last"]

expect score_name(2, 4) == "Eagle!" and score_name(2, 5) == "Albatross!"
expect [-12, 0, 3].map(tilt => sideways(tilt, "°", "flat")) == ["12° left", "flat", "3° right"]
