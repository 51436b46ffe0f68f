// The paddle's size and spin, as both screens offer them.
import icons { Icon }
import ../rules/whirlpool { Spin }

// `count_left` says how many of a size are left, or none if they aren't counted by size.
pub view PaddlePicker(
  sizes: [Int],
  count_left: fn(Int) -> Int?,
  chosen: Int?,
  is_disabled: Bool,
  on.choose: Int,
) {
  <div class="picker" role="group" aria-label="Paddle">
    <span>"Paddle"</span>
    <div class="segmented">
      for size in sizes {
        left = count_left(size)
        <button
          aria-label="{size} by {size} paddle{if left is some(count) { ", {count} left" } else { "" }}"
          aria-pressed={left != 0 and size == chosen}
          disabled={left == 0 or is_disabled}
          on.click={on.choose(size)}
        >
          "{size}×{size}"
          if left is some(count) { <small>"{count} left"</small> }
        </button>
      }
    </div>
  </div>
}

pub view SpinPicker(chosen: Spin, is_disabled: Bool, on.choose: Spin) {
  <div class="picker" role="group" aria-label="Spin">
    <span>"Spin"</span>
    <div class="segmented">
      for spin in Spin.all {
        label = if spin == :clockwise { "Clockwise" } else { "Counterclockwise" }
        <button
          aria-label={label}
          aria-pressed={spin == chosen}
          disabled={is_disabled}
          on.click={on.choose(spin)}
        >
          <SpinIcon spin={spin}/>
          <span class="wide-only">{label}</span>
        </button>
      }
    </div>
  </div>
}

pub view SpinIcon(spin: Spin) {
  <Icon name={if spin == :clockwise { icons.rotate_cw } else { icons.rotate_ccw }}/>
}
