// The tales, in the order that they're offered.
import ./car { Station }
import ./scene { Hoop }
import ./tale { Beat, Sketch, Tale }

pub const tales: List<Tale> = [wedding, frog, red, whale, moon, ghost, brakes, ever_after]

const wedding = Tale {
  id: "wedding",
  title: "The Dragon at the Wedding",
  tip: "Draw from the ramp through the scenes and up a hill too tall to climb. Then draw a way back off that hill.",
  beats: [
    Beat { scene: :castle, words: "Once upon a time, a knight set out from her castle." },
    Beat { scene: :dragon, words: "A dragon barred the road, so she promised it some cake." },
    Beat { scene: :wedding, words: "She reached her own wedding with minutes to spare." },
    Beat { scene: :dragon, words: "The dragon got the whole top tier, and wept with joy." },
    Beat { scene: :home, words: "And they all three went home for tea." },
  ],
  hoops: [
    Hoop { scene: :castle, x: 320, height: 380 },
    Hoop { scene: :dragon, x: 640, height: 295 },
    Hoop { scene: :wedding, x: 840, height: 190 },
    Hoop { scene: :home, x: 440, height: 155 },
  ],
  start: 500,
  station: Station { column: 3, height: 80 },
  gold: 39,
  hint: :sketches([
    Sketch {
      column: 3,
      heading: :right,
      heights: [
        476, 440, 410, 390, 380, 380, 385, 395, 400, 395, 380, 355, 325, 298, 262, 232, 208, 194,
        190, 196, 215, 250, 295, 365, 440, 520,
      ],
    },
    Sketch {
      column: 26,
      heading: :left,
      heights: [
        365, 338, 328, 331, 338, 342, 340, 333, 323, 310, 292, 268, 238, 205, 175, 152, 132, 110,
        90, 80,
      ],
    },
  ]),
}

const frog = Tale {
  id: "frog",
  title: "One Kiss Too Many",
  tip: "A car that stalls just past a scene rolls straight back through it. Not every scene belongs in the tale.",
  beats: [
    Beat { scene: :frog, words: "There was once a frog, who was perfectly happy." },
    Beat { scene: :kiss, words: "A princess kissed him, and he turned into a prince." },
    Beat { scene: :kiss, words: "He asked for another, and it turned him back." },
    Beat { scene: :feast, words: "He celebrated with a cake made entirely of flies." },
  ],
  hoops: [
    Hoop { scene: :frog, x: 360, height: 300 },
    Hoop { scene: :kiss, x: 840, height: 290 },
    Hoop { scene: :feast, x: 440, height: 130 },
    Hoop { scene: :wedding, x: 600, height: 290 },
  ],
  start: 480,
  station: Station { column: 2, height: 70 },
  gold: 29,
  hint: :sketches([
    Sketch {
      column: 3,
      heading: :right,
      heights: [
        456, 415, 370, 330, 305, 295, 300, 320, 348, 370, 382, 382, 370, 345, 305, 270, 258, 266,
        290, 335, 400, 490,
      ],
    },
    Sketch {
      column: 19,
      heading: :left,
      heights: [258, 228, 195, 168, 148, 136, 130, 128, 128, 120, 105, 88, 75, 70],
    },
  ]),
}

const red = Tale {
  id: "red",
  title: "Red Takes the Long Way",
  tip: "The wolf comes after Granny, so steer clear of him on the way out.",
  beats: [
    Beat { scene: :forest, words: "Red took the long way through the forest." },
    Beat { scene: :granny, words: "Granny was quite well, and lent her a frying pan." },
    Beat { scene: :wolf, words: "The wolf had not been told about the frying pan." },
    Beat { scene: :forest, words: "The forest was very peaceful after that." },
    Beat { scene: :home, words: "Red was home before dark." },
  ],
  hoops: [
    Hoop { scene: :forest, x: 360, height: 310 },
    Hoop { scene: :wolf, x: 640, height: 300 },
    Hoop { scene: :granny, x: 880, height: 370 },
    Hoop { scene: :home, x: 280, height: 150 },
  ],
  start: 540,
  station: Station { column: 1, height: 60 },
  gold: 37,
  hint: :sketches([
    Sketch {
      column: 3,
      heading: :right,
      heights: [
        516, 470, 415, 365, 330, 313, 315, 335, 365, 392, 410, 420, 423, 420, 412, 402, 390, 378,
        370, 368, 375, 400, 470, 560,
      ],
    },
    Sketch {
      column: 24,
      heading: :left,
      heights: [
        400, 320, 262, 240, 240, 255, 275, 292, 302, 306, 308, 308, 307, 305, 302, 290, 235, 150,
        85, 60,
      ],
    },
  ]),
}

const whale = Tale {
  id: "whale",
  title: "The Whale's Receipt",
  tip: "The station is on the far side, so the car has to stall twice.",
  beats: [
    Beat { scene: :ship, words: "A ship set sail in search of treasure." },
    Beat { scene: :storm, words: "A storm blew it clean off the edge of the map." },
    Beat { scene: :whale, words: "A whale swallowed it, crew and all." },
    Beat { scene: :treasure, words: "The treasure, it turned out, had been swallowed first." },
    Beat { scene: :whale, words: "They tickled the whale until it sneezed." },
    Beat { scene: :home, words: "They landed in their own garden, damp and rich." },
  ],
  hoops: [
    Hoop { scene: :ship, x: 320, height: 440 },
    Hoop { scene: :storm, x: 760, height: 420 },
    Hoop { scene: :whale, x: 560, height: 265 },
    Hoop { scene: :treasure, x: 320, height: 250 },
    Hoop { scene: :home, x: 840, height: 150 },
  ],
  start: 550,
  station: Station { column: 25, height: 70 },
  gold: 51,
  hint: :sketches([
    Sketch {
      column: 3,
      heading: :right,
      heights: [
        526, 495, 468, 450, 441, 440, 444, 452, 458, 460, 456, 447, 436, 426, 418, 415, 418, 430,
        460, 510, 570,
      ],
    },
    Sketch {
      column: 21,
      heading: :left,
      heights: [
        460, 385, 335, 305, 288, 278, 272, 268, 262, 256, 250, 246, 245, 250, 264, 295, 360, 450,
      ],
    },
    Sketch {
      column: 6,
      heading: :right,
      heights: [
        295, 215, 170, 155, 158, 178, 208, 236, 254, 256, 240, 215, 190, 172, 160, 150, 130, 100,
        78, 70,
      ],
    },
  ]),
}

const moon = Tale {
  id: "moon",
  title: "Back by Bedtime",
  tip: "The moon hangs almost out of reach. A fast car loses more to the air, so stay high and go slowly.",
  beats: [
    Beat { scene: :rocket, words: "Ada built a rocket out of the garden shed." },
    Beat { scene: :moon, words: "She reached the moon, and found it closed for the night." },
    Beat { scene: :storm, words: "She came back down through some dreadful weather." },
    Beat { scene: :rocket, words: "The rocket went back to being a shed." },
    Beat { scene: :home, words: "Nobody had noticed that she was gone." },
  ],
  hoops: [
    Hoop { scene: :rocket, x: 400, height: 420 },
    Hoop { scene: :moon, x: 1000, height: 495 },
    Hoop { scene: :storm, x: 720, height: 300 },
    Hoop { scene: :home, x: 280, height: 220 },
  ],
  start: 550,
  station: Station { column: 1, height: 120 },
  gold: 37,
  hint: :sketches([
    Sketch {
      column: 3,
      heading: :right,
      heights: [
        526, 498, 474, 456, 444, 438, 436, 438, 444, 452, 460, 466, 470, 472, 472, 470, 467, 463,
        459, 456, 456, 462, 485, 560,
      ],
    },
    Sketch {
      column: 23,
      heading: :left,
      heights: [
        456, 420, 375, 335, 310, 302, 310, 330, 355, 378, 395, 404, 406, 398, 370, 305, 220, 150,
        120,
      ],
    },
  ]),
}

const ghost = Tale {
  id: "ghost",
  title: "The Ghost Who Wouldn't Go",
  tip: "Three visits to one ghost take two stalls, and a fork for each.",
  beats: [
    Beat { scene: :castle, words: "The castle was going suspiciously cheap." },
    Beat { scene: :ghost, words: "On the first night, the ghost rattled its chains." },
    Beat { scene: :granny, words: "They sent for Granny, who had a word with it." },
    Beat { scene: :ghost, words: "On the second night, it rattled them quietly." },
    Beat { scene: :ghost, words: "On the third night, it did the washing up." },
    Beat { scene: :feast, words: "It has had its own place at dinner ever since." },
  ],
  hoops: [
    Hoop { scene: :castle, x: 280, height: 430 },
    Hoop { scene: :ghost, x: 560, height: 300 },
    Hoop { scene: :granny, x: 800, height: 230 },
    Hoop { scene: :feast, x: 840, height: 90 },
    Hoop { scene: :wolf, x: 400, height: 190 },
    Hoop { scene: :storm, x: 1000, height: 230 },
  ],
  start: 540,
  station: Station { column: 25, height: 50 },
  gold: 44,
  hint: :sketches([
    Sketch {
      column: 3,
      heading: :right,
      heights: [
        516, 485, 460, 442, 430, 418, 402, 385, 365, 345, 325, 305, 282, 260, 243, 232, 227, 230,
        248, 290, 370, 460, 550,
      ],
    },
    Sketch {
      column: 23,
      heading: :left,
      heights: [370, 345, 338, 338, 340, 338, 333, 325, 312, 296, 286, 288, 315, 370, 450],
    },
    Sketch {
      column: 12,
      heading: :right,
      heights: [288, 308, 290, 235, 180, 140, 115, 100, 93, 90, 82, 68, 55, 50],
    },
  ]),
}

const brakes = Tale {
  id: "brakes",
  title: "The Runaway Cake",
  tip: "This station's brakes are worn out. Wear the car out too, or it will sail straight through.",
  beats: [
    Beat { scene: :feast, words: "A cake rolled off the table and out of the door." },
    Beat { scene: :wolf, words: "It was too quick for the wolf." },
    Beat { scene: :frog, words: "It was too quick for the frog." },
    Beat { scene: :wolf, words: "It went back to gloat, which was unwise." },
    Beat { scene: :granny, words: "Granny got the last slice." },
  ],
  hoops: [
    Hoop { scene: :feast, x: 280, height: 400 },
    Hoop { scene: :wolf, x: 600, height: 300 },
    Hoop { scene: :frog, x: 320, height: 190 },
    Hoop { scene: :granny, x: 840, height: 200 },
  ],
  start: 500,
  station: Station { column: 25, height: 180, brakes: 680 },
  gold: 62,
  hint: :sketches([
    Sketch {
      column: 3,
      heading: :right,
      heights: [
        476, 448, 425, 410, 400, 392, 384, 374, 362, 348, 333, 320, 312, 310, 316, 326, 335, 340,
        340, 337, 335, 340, 360, 420, 510,
      ],
    },
    Sketch {
      column: 25,
      heading: :left,
      heights: [
        360, 300, 230, 150, 110, 100, 102, 110, 120, 130, 140, 148, 154, 160, 165, 170, 178, 190,
        205, 230, 290, 380,
      ],
    },
    Sketch {
      column: 6,
      heading: :right,
      heights: [
        230, 242, 252, 258, 262, 266, 269, 272, 274, 274, 268, 255, 238, 220, 208, 200, 194, 187,
        182, 180,
      ],
    },
  ]),
}

const ever_after = Tale {
  id: "ever-after",
  title: "Happily Ever After, Eventually",
  tip: "Three stalls, and each hill has less speed to spend than the last.",
  beats: [
    Beat { scene: :castle, words: "The king promised his castle to whoever could cheer him up." },
    Beat { scene: :dragon, words: "A dragon tried juggling, and set fire to the curtains." },
    Beat { scene: :treasure, words: "It fetched its whole hoard to pay for them." },
    Beat { scene: :dragon, words: "The dragon, now penniless, sat down and cried." },
    Beat { scene: :frog, words: "A passing frog told it a joke." },
    Beat { scene: :kiss, words: "The dragon laughed so hard that it kissed him." },
    Beat { scene: :wedding, words: "At the wedding, the king was seen to smile." },
    Beat { scene: :home, words: "The frog got the castle, but they prefer the cottage." },
  ],
  hoops: [
    Hoop { scene: :castle, x: 320, height: 480 },
    Hoop { scene: :dragon, x: 640, height: 400 },
    Hoop { scene: :treasure, x: 880, height: 440 },
    Hoop { scene: :frog, x: 360, height: 300 },
    Hoop { scene: :kiss, x: 600, height: 220 },
    Hoop { scene: :wedding, x: 880, height: 200 },
    Hoop { scene: :home, x: 520, height: 90 },
    Hoop { scene: :ghost, x: 800, height: 300 },
  ],
  start: 570,
  station: Station { column: 5, height: 50 },
  gold: 71,
  hint: :sketches([
    Sketch {
      column: 3,
      heading: :right,
      heights: [
        546, 520, 500, 488, 482, 480, 476, 468, 456, 442, 428, 418, 412, 412, 418, 428, 436, 440,
        440, 438, 436, 445, 490, 575,
      ],
    },
    Sketch {
      column: 24,
      heading: :left,
      heights: [
        445, 395, 370, 366, 370, 377, 384, 388, 388, 382, 368, 348, 328, 312, 302, 299, 302, 320,
        380, 470,
      ],
    },
    Sketch {
      column: 7,
      heading: :right,
      heights: [
        320, 255, 218, 203, 200, 204, 211, 217, 220, 218, 212, 205, 199, 195, 195, 200, 212, 240,
        305, 400,
      ],
    },
    Sketch {
      column: 24,
      heading: :left,
      heights: [240, 165, 120, 100, 92, 90, 92, 96, 99, 99, 95, 90, 78, 64, 54, 50],
    },
  ]),
}
