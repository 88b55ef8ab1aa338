// The toolbar, and its keys.
import icons { Icon }
import widgets/dialog
import widgets/shortcuts
import widgets/toasts
import widgets/tooltips
import ./session
import ./tools { Tool }

var listener = shortcuts.Listener()
var is_asking_to_reset = false

type Order = choose(Tool) | pause | step | undo

live commands = Tool.all.map(tool => shortcuts.Command {
  id: Order.choose(tool),
  label: tool.label,
  keys: tool.key,
})
  + [
    shortcuts.Command { id: Order.pause, label: "Pause", keys: "p" },
    shortcuts.Command { id: Order.step, label: "Step", keys: "." },
    shortcuts.Command { id: Order.undo, label: "Undo", keys: "z" },
    shortcuts.Command { id: Order.undo, label: "Undo", keys: "mod+z" },
  ]

pub fn press_key(event: KeyEvent) {
  order = @listener.press(event, @commands) else return
  match order {
    :choose(tool) => session.choose(tool)
    :pause => if not event.repeat { session.toggle_pause() }
    :step => session.step()
    :undo => if not event.repeat { session.undo() }
  }
}

pub view Toolbar() {
  <div class="toolbar">
    <div role="group" aria-label="Tools">
      for tool in Tool.all {
        <button
          aria-pressed={session.world.tool == tool}
          data-tip={tool.tip}
          data-tip-keys={tool.key.upper_ascii()}
          on.click={session.choose(tool)}
        >
          <ToolIcon tool={tool}/>
          <span>{tool.label}</span>
        </button>
      }
    </div>
    <Settings/>
  </div>
  if @is_asking_to_reset { <ResetQuestion/> }
  <tooltips.Tooltips/>
  <toasts.ToastList/>
}

view ToolIcon(tool: Tool) {
  match tool {
    :touch => <Icon name={icons.pointer}/>
    :insulate => <Icon name={icons.paintbrush}/>
    :strip => <Icon name={icons.eraser}/>
    :fiber => <Icon name={icons.spline}/>
    :blocker => <Icon name={icons.ban}/>
    :tune => <Icon name={icons.circle_dashed}/>
    :cut => <Icon name={icons.scissors}/>
    :watch => <Icon name={icons.eye}/>
  }
}

view Settings() {
  <div role="group" aria-label="Settings">
    <button
      disabled={not session.world.has_edit_to_undo()}
      data-tip="Take back the latest edit"
      data-tip-keys="Z"
      on.click={session.undo()}
    >
      <Icon name={icons.undo_2}/>
      <span>"Undo"</span>
    </button>
    <button
      aria-pressed={session.world.is_paused()}
      data-tip="Stop the world, or start it again"
      data-tip-keys="P"
      on.click={session.toggle_pause()}
    >
      <Icon name={icons.pause}/>
      <span>"Pause"</span>
    </button>
    <button
      data-tip="Pause, and move on a twentieth of a second"
      data-tip-keys="."
      on.click={session.step()}
    >
      <Icon name={icons.step_forward}/>
      <span>"Step"</span>
    </button>
    <button
      aria-pressed={session.world.is_raining}
      data-tip="Rain falls whenever you leave the figure alone"
      on.click={session.toggle_rain()}
    >
      <Icon name={icons.cloud_rain}/>
      <span>"Rain"</span>
    </button>
    <button
      aria-pressed={session.is_slow}
      data-tip="Run at a quarter of the speed"
      on.click={session.toggle_slow()}
    >
      <Icon name={icons.snail}/>
      <span>"Slow"</span>
    </button>
    <button
      aria-pressed={session.has_sound}
      data-tip="Hear what reaches the brain"
      on.click={session.toggle_sound()}
    >
      <Icon name={icons.music}/>
      <span>"Sound"</span>
    </button>
    <button data-tip="Put the nerves back as they were" on.click={@is_asking_to_reset = true}>
      <Icon name={icons.rotate_ccw}/>
      <span>"Reset"</span>
    </button>
  </div>
}

view ResetQuestion() {
  var forgets_lessons = false

  fn start_over() {
    @is_asking_to_reset = false
    session.start_over(@forgets_lessons)
  }

  <dialog.AlertDialog
    aria-labelledby="reset-title"
    aria-describedby="reset-detail"
    on.close={@is_asking_to_reset = false}
  >
    <h2 id="reset-title">"Put the nerves back as they were?"</h2>
    <p id="reset-detail">"All that you've drawn, painted, tuned and cut will be undone."</p>
    <label>
      <input type="checkbox" checked={edit @forgets_lessons}/>
      "Forget the lessons too, for the next learner"
    </label>
    <button autofocus on.click={@is_asking_to_reset = false}>"Cancel"</button>
    <button on.click={start_over()}>"Start over"</button>
  </dialog.AlertDialog>
}
