// The card that leads a learner through the lessons.
import icons { Icon }
import page
import shading { vec2 }
import widgets/tabs
import ./course { Lesson }
import ./course/front_knee { is_dead_heat, knee_times }
import ./draw/touches { Clearing }
import ./labels { in_seconds }
import ./lessons
import ./rules/junction { window }
import ./session

pub view Guide() {
  <details class="guide" class.over-figure={session.camera.zoom > 1.02} open={session.shows_guide}>
    <summary on.click.prevent={session.toggle_guide()}><h1>"The Race From the Toe"</h1></summary>
    <tabs.Tabs
      id="lessons"
      aria-label="Lessons"
      items={Lesson.all}
      selected={session.lesson}
      on.select={session.open_lesson(value)}
    >
      view label(lesson) {
        <span class.met={session.world.course.met.has(lesson)}>{Int(lesson) + 1}</span>
      }
    </tabs.Tabs>
    <tabs.Panel id="lessons"><LessonCard lesson={session.lesson}/></tabs.Panel>
    if session.lesson == :stub {
      <small>
        "Scroll or pinch to look closer." <span class="keys">" No mouse? Press Tab."</span>
      </small>
    }
  </details>
}

// The picture's edge stops this many pixels short of the guide.
const margin = 8.0

// Where the guide lies over the world. Measuring lays the page out, so it's done only while the
// picture's edge shows.
pub fn clearing() -> Clearing? {
  if session.world.tool is not :fiber | :blocker { return none }
  box = try page.rect(".guide")
  top_left = vec2(F32(box.x - margin), F32(box.y - margin))
  size = vec2(F32(box.width + 2 * margin), F32(box.height + 2 * margin))
  Clearing {
    top_left: session.camera.to_world(top_left),
    bottom_right: session.camera.to_world(top_left + size),
  }
}

view LessonCard(lesson: Lesson) {
  card = lessons.card(lesson)
  is_met = session.world.course.met.has(lesson)

  <h2>{card.title}</h2>
  <p class.done={is_met}>{card.task}</p>
  if lesson == :chord { <Finish times={knee_times(session.world.nerves)}/> }
  <p class="moral" role="status">
    if is_met { {card.moral} }
  </p>
  if is_met and Lesson.all.get(Int(lesson) + 1) is some(next) {
    <button class="next" on.click={session.open_lesson(next)}>
      "Next" <Icon name={icons.arrow_right}/>
    </button>
  }
}

// The longest time that the bars have room for.
const full_bar = 400

// A bar for each of the knee's fibers, and a band for the window that opens with the winner.
view Finish(times: [Int]) {
  first = times.min() else 0

  <ul class="finish" class.tied={is_dead_heat(times)} aria-label="Times from the knee">
    for k, ticks in times key k {
      <li>
        <span class="track">
          <span class="window" style.left="{share(first)}%" style.width="{share(window)}%"></span>
          <span class="bar" style.width="{share(ticks)}%"></span>
        </span>
        {in_seconds(ticks, places: 2)}
      </li>
    }
  </ul>
}

fn share(ticks: Int) -> F64 { F64(ticks) * 100.0 / F64(full_bar) }
