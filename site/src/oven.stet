// Baking the pie on screen. This is only for show, so any change to the pie makes it dough again.
import icons { Icon }
import ./kitchen
import ./tools

const baking_minutes = 45
const screen_minute = 150ms

var minutes = 0

pub live doneness = F64(@minutes) / F64(baking_minutes)
pub live is_baking = bake.running
pub live is_baked = @minutes == baking_minutes

pub action bake() {
  skip if running

  // The other tools' markers would hide the pie.
  tools.pick(:draw)
  @minutes = 0
  while @minutes < baking_minutes {
    await sleep(screen_minute)
    @minutes += 1
  }
}

fn back_to_dough() {
  bake.stop()
  @minutes = 0
}

task start_again {
  restart on kitchen.pie.design

  back_to_dough()
}

pub view BakeButton() {
  live is_raw = not @is_baking and not @is_baked

  <button class.primary={@is_raw} on.click={if @is_raw { bake() } else { back_to_dough() }}>
    if @is_raw {
      <Icon name={icons.flame}/>
      "Bake the pie"
    } else {
      "Back to dough"
    }
  </button>
}

pub view Timer() {
  <div class="timer" role="status">
    if @is_baking {
      <p>"In the oven" <span aria-hidden="true">"{baking_minutes - @minutes} min to go"</span></p>
    } else if @is_baked {
      <p>"Golden and bubbling"</p>
    }
  </div>
}

pub view Steam() {
  if @is_baked {
    <div class="steam" aria-hidden="true">
      for i in 0..5 {
        <span style.left="{22 + 12 * i}%" style.animation-delay="{i * 7 % 5 * 900}ms"></span>
      }
    </div>
  }
}
