// The outline of the figure, who is leaping to the right. Every place in the world is measured in
// the same units as this, with y running down.
import shading { Vec2, direction, vec2 }
import ./curve { points }

pub const world_size = vec2(1720, 1020)

// The picture runs from (0, 0) to `world_size`, and its edge counts as inside.
pub fn is_in_picture(at: Vec2) -> Bool { 0 <= at.x <= world_size.x and 0 <= at.y <= world_size.y }

// The outline runs clockwise, and ends where it starts.
pub fn outline() -> List<Vec2> {
  front_hand = attach(points(hand), vec2(1448, 309), -0.5)
  front_foot = attach(points(foot), vec2(1510, 862), 0.5)
  back_foot = attach(points(foot), vec2(285, 776), 2.92)
  back_hand = attach(points(hand), vec2(616, 447), 2.88)
  parts = [
    points(head),
    points(top_of_front_arm),
    front_hand,
    points(chest_and_front_leg),
    front_foot,
    points(between_the_feet),
    back_foot,
    points(calf_and_back),
    back_hand,
    points(top_of_back_arm),
  ]

  curve.smooth(parts.flat_map(part => part), 3)
}

// Moves a hand or a foot to its joint, and turns it.
fn attach(shape: [Vec2], joint: Vec2, angle: F32) -> List<Vec2> {
  shape.map(point => joint + point.rotate(direction(angle)))
}

const head: List<(Int, Int)> = [
  (1010, 255), (998, 224), (966, 192), (950, 142), (964, 92), (1006, 58), (1064, 47), (1120, 55),
  (1158, 82), (1172, 120), (1175, 146), (1173, 160), (1183, 180), (1193, 197), (1186, 205),
  (1177, 209), (1180, 221), (1173, 228), (1177, 235), (1170, 245), (1171, 260), (1157, 273),
  (1128, 271), (1106, 276), (1098, 298), (1104, 320),
]

const top_of_front_arm: List<(Int, Int)> = [
  (1134, 334), (1195, 354), (1262, 370), (1325, 344), (1395, 314),
]

const chest_and_front_leg: List<(Int, Int)> = [
  (1400, 360), (1335, 408), (1278, 438), (1205, 434), (1152, 426), (1134, 452), (1114, 500),
  (1100, 542), (1110, 566), (1170, 562), (1260, 568), (1335, 586), (1385, 602), (1414, 640),
  (1450, 712), (1492, 790),
]

const between_the_feet: List<(Int, Int)> = [
  (1440, 838), (1375, 788), (1333, 738), (1304, 706), (1230, 708), (1130, 718), (1060, 716),
  (1005, 716), (940, 736), (850, 762), (740, 778), (655, 785), (605, 792), (555, 786), (470, 790),
  (380, 796),
]

const calf_and_back: List<(Int, Int)> = [
  (350, 736), (430, 704), (500, 688), (560, 690), (612, 686), (680, 660), (770, 632), (828, 612),
  (846, 568), (882, 528), (912, 492), (922, 444), (904, 412), (845, 422), (785, 436), (720, 446),
  (665, 457),
]

const top_of_back_arm: List<(Int, Int)> = [
  (690, 402), (770, 378), (840, 350), (910, 316), (965, 300), (999, 283), (1010, 255),
]

// A hand points along x from its wrist, and starts on the side of its thumb.
const hand: List<(Int, Int)> = [
  (0, -19), (18, -27), (36, -44), (56, -56), (63, -51), (51, -37), (49, -26), (72, -25), (100, -29),
  (122, -31), (125, -23), (102, -17), (82, -12), (106, -11), (134, -9), (135, 0), (106, 2), (84, 3),
  (104, 8), (128, 13), (126, 22), (100, 20), (80, 16), (93, 25), (108, 34), (104, 42), (82, 35),
  (58, 27), (26, 25), (0, 19),
]

// A foot points along x from its ankle, and starts on the side of its instep.
const foot: List<(Int, Int)> = [
  (0, -25), (32, -25), (72, -19), (110, -8), (134, -5), (156, -4), (168, 8), (160, 22), (138, 25),
  (118, 35), (94, 34), (64, 35), (38, 49), (16, 55), (1, 44), (-12, 30),
]
