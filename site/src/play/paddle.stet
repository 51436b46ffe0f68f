// The size and the spin that are chosen for the next stroke.
import ../rules/whirlpool { Spin }

pub data Paddle { size: Int, spin: Spin = :clockwise }

pub fn Paddle.flip_spin(edit self) { @spin = @spin.opposite() }

// Goes round `sizes`, which are listed from the smallest. If there are none, it stays as it is.
pub fn Paddle.choose_next_size(edit self, sizes: [Int]) {
  @size = sizes.first_where(size => size > @size) else sizes.first() else @size
}
