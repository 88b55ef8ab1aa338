// A learner's work, and the text that it's kept as.
import json { Json }
import ./audit
import ./course { Lesson }
import ./plan { Plan }
import ./world { World }

// `met` is in the order of the lessons.
pub data Work { plan: Plan, met: List<Lesson> }
Work is Json { is_saved = true }

pub fn Work.of(world: World) -> Work {
  claim every lesson: Lesson { result.met.has(lesson) == world.course.met.has(lesson) }

  Work {
    plan: Plan.of(world.nerves),
    met: Lesson.all.filter(lesson => world.course.met.has(lesson)),
  }
}

pub fn Work.text(self) -> Text { json.encode(self) }

// This is none if the text is damaged, or has anything that the tools couldn't make of `original`.
pub fn parse(text: Str, original: Plan) -> Work? {
  claim if result is some(work) { work.plan.can_be_built() and work.plan.fibers.size <= 214 }
  claim never panics

  work = json.decode_saved<Work>(text) catch _ { return none }
  if audit.could_be_made(work.plan, original) { work } else { none }
}
