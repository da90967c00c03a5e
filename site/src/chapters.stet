// The twelve fields of the farm, from the easiest to the hardest. Field.drawn explains the
// pictures.

pub data Chapter { name: Text, note: Text, picture: Text }

pub const chapters: List<Chapter> = [
  Chapter {
    name: "Four Corners",
    note: "Fit the beds round the staked clover. Each spring the whole plan turns clockwise, "
      + "so every bed grows where another grew the year before.",
    picture: """
      C1 C1 b1 b1
      C1 C1 b1 b1
      w1 w1 r1 r1
      w1 w1 r1 r1
      """,
  },
  Chapter {
    name: "Crooked Furrows",
    note: "These beds have to be turned to fit. A crooked bed can follow two or three others at "
      + "once.",
    picture: """
      w1 w1 C1 C1
      w1 w1 C1 c2
      r1 r1 b1 c2
      r1 b1 b1 c2
      """,
  },
  Chapter {
    name: "Rushy Bottom",
    note: "The marsh stays put while the plan turns over it. Keep the roots away from it in all "
      + "four years.",
    picture: """
      r1 r1 b1 b1 | . . . .
      r1 C1 b1 w1 | . ~ ~ .
      C1 C1 w1 w1 | . . . .
      c2 c2 c2 w1 | . . . .
      """,
  },
  Chapter {
    name: "The Still Point",
    note: "The middle patch never moves, so its crop follows itself. Only one crop can bear "
      + "that.",
    picture: """
      b1 b1 r1 r1 r1
      b1 b1 r1 W1 W1
      b1 b1 c1 W1 w2
      C2 C2 c1 c1 w2
      C2 C2 c1 c1 w2
      """,
  },
  Chapter {
    name: "Spring Tide",
    note: "The river floods in year 2, and only then. Nothing is staked down, so think about "
      + "where each bed will be that year.",
    picture: """
      w1 w1 b1 b1 | . . . .
      w1 w1 c1 b1 | . . . .
      b2 c1 c1 r1 | . . 2 2
      b2 b2 r1 r1 | . . . 2
      """,
  },
  Chapter {
    name: "Heron's Walk",
    note: "Start from the staked wheat. What can come before it, and what can come after?",
    picture: """
      b1 b1 c1 W1 W1 | . ~ ~ . .
      b1 b1 c1 W1 W1 | . . ~ . .
      w2 w2 c1 W1 W1 | . . . . .
      w2 r1 c1 c1 b2 | . . . . .
      r1 r1 c1 b2 b2 | . . . . .
      """,
  },
  Chapter {
    name: "Two Wet Springs",
    note: "One flood comes in year 1, and another in year 3. Beans and clover can stand both.",
    picture: """
      w1 w1 c1 c1 b1 | . . . . .
      w1 w1 c1 c1 b1 | . . 1 . .
      w1 w1 c1 c1 b1 | 3 3 1 . .
      b2 b2 b2 r1 r1 | 3 . . . .
      b2 b2 r1 r1 r1 | . . . . .
      """,
  },
  Chapter {
    name: "Long Acre",
    note: "A bigger field, with three beds staked to get you started.",
    picture: """
      B1 B1 w1 w1 w2 w2 | . . . . ~ ~
      B1 B1 w1 w1 w2 w2 | . . . . . ~
      B1 B1 w1 c1 c1 C2 | . . . . . .
      r1 r1 R2 c1 c1 C2 | . . . . . .
      w3 r1 R2 c1 c1 C2 | . . . . . .
      w3 w3 R2 C2 C2 C2 | . . . . . .
      """,
  },
  Chapter {
    name: "Mill Race",
    note: "A bed that lands on any of its own soil next year follows itself there, and only "
      + "clover can do that.",
    picture: """
      r1 r1 r1 w1 w1 W2 | . . . . . .
      r1 r1 r1 w1 W2 W2 | . . . . . .
      b1 b1 c1 W2 W2 W2 | . 2 2 . . .
      b2 b1 c1 c2 c2 c2 | . 2 . . . .
      b2 b2 c1 c1 c2 c2 | . . 4 . . .
      b2 b2 C3 C3 C3 C3 | . . 4 4 . .
      """,
  },
  Chapter {
    name: "Eel Marsh",
    note: "A marsh rules out roots for every patch that turns onto it, and not just its own.",
    picture: """
      r1 r1 r1 b1 b1 b1 | . . . . . .
      r1 r1 r1 b1 b1 b1 | . . . . . .
      w1 w1 w1 c1 W2 W2 | . . ~ ~ . .
      b2 b2 c1 c1 W2 W2 | . . 3 ~ . .
      c2 b2 c1 c1 W2 w3 | . 3 3 . . .
      c2 c2 c2 c2 w3 w3 | . . 3 . . .
      """,
  },
  Chapter {
    name: "Abbot's Piece",
    note: "Forty-nine patches, and one way to plant them.",
    picture: """
      W1 W1 W1 W2 b1 b1 c1 | . . . . . . .
      W1 W1 W2 W2 b1 b1 c1 | . . . . . . .
      r1 W1 W2 W2 c2 c1 c1 | . . ~ ~ ~ . .
      r1 r1 b2 c2 c2 c1 c1 | . . ~ . . . .
      R2 b2 b2 c2 c2 w3 w3 | 2 . . . . . .
      R2 b2 b2 b2 w3 w3 w3 | 2 . . . . . .
      R2 B3 B3 B3 B3 B3 B3 | 2 . . . . . .
      """,
  },
  Chapter {
    name: "The Great Wheel",
    note: "The farmer has staked two beds and gone to market. The rest is up to you.",
    picture: """
      w1 w1 w1 r1 r1 b1 b1 | . . . . . . .
      w1 w1 w1 r1 c1 b1 b1 | . . . . . . .
      c2 c2 c1 c1 c1 b1 b1 | . . ~ ~ . . .
      c2 c2 c3 c3 c3 b2 b2 | . . . ~ ~ . .
      b3 b3 c3 c3 c3 b2 b2 | . . . 1 1 1 .
      b3 b3 W2 W2 W2 R2 R2 | . . . 4 4 . .
      b3 b3 W2 W2 R2 R2 R2 | . . 4 4 . . .
      """,
  },
]
