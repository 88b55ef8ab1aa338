import shading { vec2 }
import ./anatomy
import ./nerves { Site }
import ./places { sky_line }
import ./playing { Strokes, drag, play }
import ./world { World }

fn is_allowed(plan: Plan) -> Bool { could_be_made(plan, Plan.of(anatomy.grow())) }

test "whatever the tools make of the figure is allowed" (strokes: Strokes) {
  var world = World()
  play(edit world, strokes)
  expect is_allowed(Plan.of(world.nerves))
}

type Jitter = Int where -40 <= it <= 40
type Scribble = List<(Jitter, Jitter)> where 1 <= it.size <= 12

// Each scribble goes on from the last, among the brain's areas, so their ends often snap.
test "whatever scribbles are taken are allowed" (scribbles: List<(Scribble, Bool)>) {
  var nerves = anatomy.grow(), at = vec2(1100, 230)
  for (steps, is_blocker) in scribbles[..min(scribbles.size, 30)] {
    var trail = [at].list()
    for (across, down) in steps {
      at += vec2(F32(across), F32(down)) * 0.97
      trail.push(at)
    }

    sketch.draw_fiber(edit nerves, trail, is_blocker) catch _ {}
  }

  expect is_allowed(Plan.of(nerves))
}

test "the longest line is allowed as a staircase, which smoothing takes past 240 segments" {
  var nerves = anatomy.grow(), trail = [vec2(930, 352)].list()
  for (right, down, stairs) in [(-24, 24, 25), (24, -24, 24)] {
    for _ in 0..stairs {
      trail.push(trail[trail.size - 1] + vec2(F32(right), 0))
      trail.push(trail[trail.size - 1] + vec2(0, F32(down)))
    }
  }

  trail.extend([vec2(930, 376), vec2(930, 352)])
  sketch.draw_fiber(edit nerves, trail, false)
  plan = Plan.of(nerves)
  expect plan.fibers[83].insulation.size > 240 and is_allowed(plan)
}

test "a figure with every fiber cut is allowed, and so is a junction in the place of one of its own" {
  var world = World()
  for y in 0..1020 by 10 { drag(edit world, :cut, [(0, y), (1720, y)]) }
  world.tick()
  expect Plan.of(world.nerves).fibers == [] and is_allowed(Plan.of(world.nerves))

  drag(edit world, :fiber, sky_line())
  expect world.nerves.sites[0].kind == :drawn and is_allowed(Plan.of(world.nerves))
}

type Forgery =
  | missing_target
  | missing_source
  | outside
  | not_a_number
  | no_route
  | short_of_insulation
  | too_short
  | too_long
  | too_many
  | leap
  | loose_start
  | loose_end
  | drawn_ache
  | pink_blocker
  | drawn_pairing
  | moved_fiber
  | rewired_fiber
  | doubled_fiber
  | swapped_fibers
  | unpaired_ending
  | restless_junction
  | slow_junction
  | red_junction
  | replaced_junction
  | crowded_junction
  | junction_in_brain
  | junction_outside
  | too_many_junctions
  | lost_junction

// Fiber 83 runs from the skin to junction 10, and fiber 84 from there to junction 11.
fn forge(edit plan: Plan, forgery: Forgery) {
  (drawn, grown) = (copy plan.fibers[83], copy plan.junctions[10])
  match forgery {
    :missing_target => plan.fibers[83].target = :excite(12)
    :missing_source => plan.fibers[83].source = :junction(12)
    :outside => plan.fibers[83].path[3].y = -1
    :not_a_number => plan.fibers[83].path[3].y = F32(-1).sqrt()
    :no_route => plan.fibers[83] = FiberPlan { ..drawn, path: [], insulation: [] }
    :short_of_insulation => _ = plan.fibers[83].insulation.pop()
    :too_short => plan.fibers[83] = FiberPlan {
      ..drawn,
      path: drawn.path[17..],
      insulation: drawn.insulation[17..],
    }
    :too_long => for k in 0..260 {
      plan.fibers[83].path.insert(0, drawn.path[1 - k % 2])
      plan.fibers[83].insulation.push(false)
    }
    :too_many => plan.fibers.grow_by(130, drawn)
    :leap => plan.fibers[83].path[3].y = 50
    :loose_start => plan.fibers[83].source = :junction(11)
    :loose_end => plan.fibers[83].target = :brain(:ache)
    :drawn_ache => plan.fibers[83].kind = :ache
    :pink_blocker => plan.fibers[83].target = :block(10)
    :drawn_pairing => plan.fibers[83].tender_spots.push(vec2(100, 100))
    :moved_fiber => plan.fibers[20].path[3].y += 1
    :rewired_fiber => plan.fibers[0].target = :brain(:ache)
    :doubled_fiber => plan.fibers.insert(0, copy plan.fibers[0])
    :swapped_fibers => plan.fibers.swap(0, 1)
    :unpaired_ending => for edit fiber in plan.fibers { fiber.tender_spots = [] }
    :restless_junction => plan.junctions[10].rest = 10
    :slow_junction => plan.junctions[0].rest = 30
    :red_junction => plan.junctions[10].site.kind = :ache
    :replaced_junction => plan.junctions[0] = moved(grown, 100, 100)
    :crowded_junction => {
      plan.junctions.push(moved(grown, 1490, 5))
      plan.fibers.push(FiberPlan {
        ..drawn,
        target: :excite(12),
        path: drawn.path[..5].map(at => at + vec2(150, 0)),
        insulation: drawn.insulation[..4],
      })
    }
    :junction_in_brain => plan.junctions.push(moved(grown, 1040, 150))
    :junction_outside => plan.junctions.push(moved(grown, 1721, 150))
    :too_many_junctions => plan.junctions.grow_by(417, grown)
    :lost_junction => plan = Plan { fibers: [], junctions: plan.junctions[..9] }
  }
}

fn moved(junction: JunctionPlan, x: F32, y: F32) -> JunctionPlan {
  JunctionPlan { ..junction, site: Site { ..junction.site, at: vec2(x, y) } }
}

test "what the tools couldn't make isn't allowed" {
  var world = World()
  drag(edit world, :fiber, sky_line(y: 5))
  drag(edit world, :fiber, [(1500, 5), (1500, 100)])
  made = Plan.of(world.nerves)
  expect is_allowed(made)
  expect Forgery.all.filter(forgery => {
    var plan = copy made
    forge(edit plan, forgery)
    is_allowed(plan)
  }) == []
}
