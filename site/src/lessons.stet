// What each lesson says, and where it points.
import shading { Vec2 }
import ./anatomy
import ./course { Lesson }
import ./tools { Tool }

// `moral` is shown once the lesson has been met.
pub data Card { title: Text, tool: Tool, place: Vec2, task: Text, moral: Text }

pub fn card(lesson: Lesson) -> Card {
  match lesson {
    :stub => Card {
      title: "Stub the toe",
      tool: :touch,
      place: anatomy.toe,
      task: "Tap the back toe. Two messages leave it at the same moment. Watch them race to the brain.",
      moral: "The bump won. Its blue fibers wear beads of insulation, which a pulse leaps, while the ache creeps along bare red ones.",
    }
    :rub => Card {
      title: "Rub it better",
      tool: :touch,
      place: anatomy.shin,
      task: "Tap the toe again, then rub the shin until the red pulses have reached the red junction at the hip.",
      moral: "No ache got through. Touch also sends violet pulses, and each of those cancels one red one.",
    }
    :hurry => Card {
      title: "Hurry the ache",
      tool: :insulate,
      place: anatomy.calf,
      task: "Brush insulation along the red fibers, then tap the toe. Get its ache to the brain in under 3 seconds. Watch shows when it reaches the red junction.",
      moral: "It hurts sooner now. Strip some off again, and you can time the ache so that its own bump blocks it. Watch the red junction to see if it's early or late.",
    }
    :chord => Card {
      title: "A dead heat",
      tool: :insulate,
      place: anatomy.knee,
      task: "The gold junction needs three pulses within a quarter of a second. Paint the knee's gold fibers until they tie, then tap the knee. Use Watch on the junction to see which came last.",
      moral: "Three routes, one moment. Real brains tune their insulation too, so that far and near signals arrive together.",
    }
    :stroke => Card {
      title: "Keep pace",
      tool: :touch,
      place: anatomy.wrist,
      task: "Stroke the front arm from wrist to shoulder, keeping pace with the ring, so that the green pulses travel as a pack.",
      moral: "That junction knows one direction and one speed. Insulate its fibers, and it will want a quicker stroke.",
    }
    :wake => Card {
      title: "Wake the numb hand",
      tool: :fiber,
      place: anatomy.numb_hand,
      task: "The back hand has no nerves. Draw a fiber from it to the junction in its shoulder, then tap the hand.",
      moral: "It can feel. A pulse means whatever it reaches, so try wiring the hand to the red part of the brain.",
    }
    :echo => Card {
      title: "An echo",
      tool: :fiber,
      place: anatomy.spare_junction,
      task: "With the hand awake, draw a wide loop from its junction back to itself, and tap the hand. Keep one touch alive for 10 seconds.",
      moral: "A loop is a memory. Can you draw a blocker that makes it forget? After that, the whole sky is yours to wire.",
    }
  }
}
