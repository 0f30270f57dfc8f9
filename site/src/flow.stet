// The current that the visitor has set, and how the picture eases toward it.
import ./bristles { Side }
import ./current { Current }

pub var current: Current = 0

// The current as it's drawn, which follows the real one smoothly.
pub var drift = 0.0

pub fn set(chosen: Current) { @current = chosen }

pub fn nudge(toward: Side) {
  @current = Current.of(if toward == :high { @current + 1 } else { @current - 1 }) else @current
}

task ease_drift {
  restart on @current

  for _ in 0..20 {
    @drift += (F64(@current) - @drift) * 0.2
    await sleep(20ms)
  }

  @drift = F64(@current)
}
