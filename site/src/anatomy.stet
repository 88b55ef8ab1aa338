// The nerves that the figure starts with. Each limb has a circuit that shows one idea.
import shading { Vec2, saturate, vec2 }
import ./bundle
import ./curve { points }
import ./figure { is_in_picture }
import ./nerves { FiberPlan, Nerves, Site, brain_area }
import ./route { Kind, segment_length }
import ./rules/junction { Threshold, window }
import ./rules/network { Sense, Source, Target }

// The places that the lessons point to.
pub const toe = vec2(146, 803)
pub const shin = vec2(440, 764)
pub const calf = vec2(520, 712)
pub const knee = vec2(1376, 624)
pub const wrist = vec2(1424, 312)
pub const numb_hand = vec2(566, 460)
pub const numb_fingers = vec2(520, 472)
pub const spare_junction = vec2(952, 352)

// How long a stroke of the front arm takes if it keeps pace with a pulse.
pub const stroke_ticks = 132

// A place on the way from the front wrist to the shoulder, as `part` goes from 0 to 1.
pub fn up_the_arm(part: F32) -> Vec2 {
  elbow = vec2(1266, 386)
  if part < 0.66 {
    wrist.mix(elbow, saturate(part / 0.66))
  } else {
    elbow.mix(vec2(1174, 368), saturate((part - 0.66) / 0.34))
  }
}

type Points = [(Int, Int)]

pub fn grow() -> Nerves {
  var nerves = Nerves()
  wire_scalp_and_neck(edit nerves)
  wire_back_leg(edit nerves)
  wire_knee(edit nerves)
  wire_hand(edit nerves)
  wire_forearm(edit nerves)
  wire_hips_and_body(edit nerves)
  wire_face(edit nerves)

  // The back arm is numb. Its relay is ready for a learner to draw a fiber to.
  spare = add_junction(edit nerves, spare_junction.x, spare_junction.y, :touch)
  add_tract(edit nerves, spare, :touch, 1, [(1000, 330), (1030, 280), (1032, 215)])

  pair_endings(edit nerves)
  nerves
}

// These come first, so that they're drawn under the fibers that they cross. The scalp's skirt the
// brain and go down through it as one, to hide little of it.
fn wire_scalp_and_neck(edit nerves: Nerves) {
  forehead = points([(1163, 108), (1148, 80), (1116, 61), (1078, 56), (1050, 70), (1043, 104)])
  crown = points([(1056, 53), (1047, 72), (1043, 104)])
  back_of_head = points([(972, 94), (996, 70), (1026, 60), (1043, 74), (1043, 104)])
  nape = points([(997, 214), (1024, 194)])
  throat = points([(1094, 308), (1066, 290), (1058, 230)])
  for through in [forehead, crown, back_of_head, nape, throat] {
    path = curve.smooth(through + [brain_area(:touch)], 8)
    lay_along(edit nerves, :skin, :brain(:touch), path, :touch, is_insulated: true)
  }
}

// Touch runs on insulated fibers, and the ache on bare ones to a gate that touch can shut.
fn wire_back_leg(edit nerves: Nerves) {
  relay = add_junction(edit nerves, 964, 660, :touch)

  // The calf's last ache has the shortest way to the gate, and a finger that's held still is slow
  // to count as a rub. So the ending that's paired with that ache has a head start on it.
  top_of_leg = [(456, 705), (590, 695), (724, 651)]
  add_nerve(edit nerves, relay, top_of_leg, [(440, 747), (610, 733), (780, 699), (890, 672)])

  foot = [(132, 808), (158, 808), (196, 804), (246, 803)]
  leg = [(330, 792), (400, 790), (470, 784), (560, 780), (670, 776)]
  trunk = [(150, 802), (290, 779), (440, 752), (610, 738), (780, 704), (890, 676)]
  add_nerve(edit nerves, relay, foot[..] + leg, trunk)
  add_tract(edit nerves, relay, :touch, 2, [(984, 570), (1008, 450), (1038, 330), (1040, 230)])

  gate = add_junction(edit nerves, 914, 586, :ache)
  tender = [(128, 798), (146, 787), (168, 775), (200, 768), (256, 738), (430, 712), (530, 698)]
  bare_trunk = [(160, 792), (290, 769), (440, 732), (610, 716), (770, 668), (862, 630)]
  add_nerve(edit nerves, gate, tender, bare_trunk)
  add_tract(edit nerves, gate, :ache, 2, [(950, 530), (982, 440), (1016, 330), (1020, 240)])
  add_blocker(edit nerves, relay, gate, (927, 634))
  add_blocker(edit nerves, relay, gate, (952, 614))
}

// Three fibers of different lengths leave the knee, for a junction that needs all three at once.
fn wire_knee(edit nerves: Nerves) {
  junction = add_junction(edit nerves, 1076, 622, :chord, threshold: 3)
  short = [(1372, 608), (1310, 592), (1230, 583), (1140, 590), (1076, 622)]
  winding = [
    (1362, 626), (1330, 612), (1304, 640), (1274, 608), (1246, 642), (1216, 606), (1188, 642),
    (1160, 612), (1130, 632), (1076, 622),
  ]
  detour = [
    (1388, 630), (1422, 690), (1458, 756), (1484, 812), (1464, 818), (1428, 766), (1384, 706),
    (1330, 670), (1230, 667), (1140, 662), (1076, 622),
  ]

  for through in [points(short), points(winding), points(detour)] {
    lay_along(edit nerves, :skin, :excite(junction), curve.smooth(through, 8), :chord)
  }

  add_tract(edit nerves, junction, :chord, 2, [(1052, 550), (1050, 450), (1068, 330), (1070, 230)])
}

// The hand has the same race and gate as the foot, over a shorter course.
fn wire_hand(edit nerves: Nerves) {
  relay = add_junction(edit nerves, 1098, 402, :touch)
  fingers = [(1556, 241), (1535, 228), (1561, 265), (1552, 290), (1476, 238), (1300, 418)]
  trunk = [(1530, 262), (1448, 309), (1350, 366), (1270, 404), (1170, 396)]
  add_nerve(edit nerves, relay, fingers, trunk)

  // These share the fingers' lanes, since a wider nerve would crowd the red and green fibers.
  add_nerve(edit nerves, relay, [(1388, 358), (1192, 410)], trunk)
  add_tract(edit nerves, relay, :touch, 2, [(1066, 360), (1056, 300), (1055, 230)])

  gate = add_junction(edit nerves, 1092, 464, :ache)
  bare_trunk = [(1520, 280), (1452, 320), (1350, 386), (1272, 425), (1160, 418), (1124, 434)]
  add_nerve(edit nerves, gate, [(1545, 247), (1514, 298)], bare_trunk)
  add_tract(edit nerves, gate, :ache, 1, [(1046, 436), (1027, 350), (1028, 240)])
  add_blocker(edit nerves, relay, gate, (1084, 432))
}

// These fibers start at different distances from their junction, so a finger that moves up the arm
// as fast as the first pulse lines them all up.
fn wire_forearm(edit nerves: Nerves) {
  junction = add_junction(edit nerves, 1108, 350, :stroke, threshold: 3)
  endings = [(1424, 307), (1340, 343), (1262, 376), (1180, 355)]
  add_nerve(edit nerves, junction, endings, [(1420, 314), (1340, 357), (1264, 387), (1180, 372)])
  add_tract(edit nerves, junction, :stroke, 2, [(1086, 310), (1084, 250), (1098, 205)])
}

fn wire_hips_and_body(edit nerves: Nerves) {
  hips = add_junction(edit nerves, 1018, 578, :touch)
  foot = [(1646, 944), (1596, 946), (1552, 866), (1502, 912), (1420, 818), (1370, 658), (1180, 708)]
  trunk = [
    (1630, 932), (1510, 868), (1404, 782), (1320, 692), (1220, 690), (1070, 688), (1028, 640),
  ]
  add_nerve(edit nerves, hips, foot, trunk)

  // These share the foot's lanes, since a wider nerve would crowd the gold fibers.
  add_nerve(edit nerves, hips, [(1466, 750), (1324, 714), (1060, 711)], trunk)
  thigh = [(780, 762), (856, 752), (930, 730)]
  add_nerve(edit nerves, hips, thigh, [(790, 750), (900, 722), (990, 690), (1008, 640)])
  add_tract(edit nerves, hips, :touch, 2, [(1028, 450), (1047, 330), (1048, 230)])

  belly = add_junction(edit nerves, 1076, 524, :touch)
  lap = [(1270, 573), (1180, 566), (1093, 546)]
  add_nerve(edit nerves, belly, lap, [(1260, 574), (1180, 571), (1104, 574), (1082, 556)])
  add_nerve(edit nerves, belly, [(1124, 464)], [(1112, 490), (1096, 510)])
  add_tract(edit nerves, belly, :touch, 1, [(1042, 470), (1052, 340), (1053, 230)])

  back = add_junction(edit nerves, 950, 424, :touch)
  waist = [(850, 580), (884, 534), (919, 488)]
  add_nerve(edit nerves, back, waist, [(872, 562), (920, 514), (942, 470)])
  add_tract(edit nerves, back, :touch, 1, [(992, 382), (1028, 320), (1036, 230)])
}

// The face is so near the brain that its ache is hardly late.
fn wire_face(edit nerves: Nerves) {
  trunk = points([(1164, 230), (1112, 230), (1068, 200)]) + [brain_area(:touch)]
  for path in bundle.gather(points([(1173, 220), (1160, 262)]), trunk, 1) {
    lay_along(edit nerves, :skin, :brain(:touch), path, :touch, is_insulated: true)
  }

  nose = points([(1186, 196), (1130, 210), (1050, 204)]) + [brain_area(:ache)]
  lay_along(edit nerves, :skin, :brain(:ache), curve.smooth(nose, 8), :ache)
}

// These junctions rest for a third of a window, so they pass on a pulse as a burst of three.
fn add_junction(edit nerves: Nerves, x: F32, y: F32, kind: Kind, threshold: Threshold = 1) -> Size {
  nerves.add_junction(Site { at: vec2(x, y), kind }, threshold, window / 3)
}

// Fibers from endings in the skin, which gather into one trunk and run to a junction.
fn add_nerve(edit nerves: Nerves, junction: Size, endings: Points, trunk: Points) {
  Site { at, kind } = nerves.sites[junction]
  for path in bundle.gather(points(endings), points(trunk) + [at], waviness(kind)) {
    lay_along(edit nerves, :skin, :excite(junction), path, kind, is_insulated: kind == :touch)
  }
}

// Fibers that climb from a junction to the brain.
fn add_tract(edit nerves: Nerves, junction: Size, sense: Sense, count: Size, through: Points) {
  Site { at, kind } = nerves.sites[junction]
  trunk = [at] + points(through) + [brain_area(sense)]
  for path in bundle.gather(List.filled(count, at), trunk, waviness(kind)) {
    lay_along(
      edit nerves,
      :junction(junction),
      :brain(sense),
      path,
      kind,
      is_insulated: kind != :ache,
    )
  }
}

fn add_blocker(edit nerves: Nerves, from: Size, to: Size, through: (Int, Int)) {
  path = [nerves.sites[from].at] + points([through]) + [nerves.sites[to].at]
  lay_along(edit nerves, :junction(from), :block(to), curve.smooth(path, 8), :blocker)
}

// Lays one of the figure's own fibers along a curve.
pub fn lay_along(
  edit nerves: Nerves,
  source: Source,
  target: Target,
  along: [Vec2],
  kind: Kind,
  is_insulated: Bool = false,
) {
  path = curve.evenly_spaced(along, segment_length)
  if not path.all(is_in_picture) { panic("the figure lies inside the picture") }
  insulation = List.filled(path.size - 1, is_insulated)
  nerves.lay_fiber(FiberPlan { source, target, kind, path, insulation })
}

// Pairs each ache's ending with the nearest ending for touch, which then feels all that could hurt
// there.
fn pair_endings(edit nerves: Nerves) {
  touch_endings = nerves.endings(:touch)
  for (_, spot) in nerves.endings(:ache) {
    (id, _) = touch_endings.min_by(((_, at)) => (at - spot).length()) else panic("no touch endings")
    nerves.add_tender_spot(id, spot)
  }
}

fn waviness(kind: Kind) -> F32 {
  if kind == :ache { 7 } else { 3 }
}
