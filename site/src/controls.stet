// The toolbar.
import icons { Icon }
import ./session

pub view Toolbar() {
  <div class="toolbar">
    <div role="group" aria-label="Settings">
      <button
        aria-pressed={session.world.is_raining}
        data-tip="Rain falls whenever you leave the figure alone"
        on.click={session.toggle_rain()}
      >
        <Icon name={icons.cloud_rain}/><span>"Rain"</span>
      </button>
      <button
        aria-pressed={session.is_slow}
        data-tip="Run at a quarter of the speed"
        on.click={session.toggle_slow()}
      >
        <Icon name={icons.snail}/><span>"Slow"</span>
      </button>
    </div>
  </div>
}
