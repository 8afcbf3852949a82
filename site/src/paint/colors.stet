import ../rules/dance { Rhythm }
import ./brush { Color, rgb }

pub const unlit = rgb(196, 204, 208)
pub const gloom = rgb(10, 30, 54)

pub table of_rhythm(rhythm: Rhythm) -> Color {
  :sway       => rgb(70, 175, 255)
  :pump       => rgb(255, 214, 70)
  :left_wave  => rgb(255, 120, 205)
  :right_wave => rgb(90, 240, 170)
  :flutter    => rgb(170, 130, 255)
  :drum       => rgb(255, 115, 70)
}
