// The buttons that play the film and step through it.
import icons { Icon }
import ../rules/timeline { last_frame, total_frames }
import ./player { seconds }

pub view Transport() {
  <div class="transport">
    <button class="primary play" on.click={player.toggle()}>
      <Icon name={if player.is_playing { icons.pause } else { icons.play }}/>
      if player.is_playing { "Pause" } else { "Play" }
    </button>
    <Seek label="Go to the start" to={0}><Icon name={icons.skip_back}/></Seek>
    <Seek label="Back a frame" to={player.frame - 1}><Icon name={icons.chevron_left}/></Seek>
    <Seek label="Forward a frame" to={player.frame + 1}><Icon name={icons.chevron_right}/></Seek>
    <Seek label="Go to the end" to={last_frame}><Icon name={icons.skip_forward}/></Seek>
    <p class="clock">
      <b>{seconds(player.frame)}</b>
      " "
      <span class="muted wide-only">"frame {player.frame + 1} of {total_frames}"</span>
    </p>
  </div>
}

view Seek(label: Str, to: Int, children: view()) {
  <button class="ghost icon" aria-label={label} data-tip={label} on.click={player.seek(to)}>
    children()
  </button>
}
