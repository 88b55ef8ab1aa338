// The colors of the nerves. site/style.css has the same ones for the labels.
import shading { Rgb, rgb }
import ../route { Kind }
import ../rules/network { Sense }

pub const pearl = rgb(0.8, 0.78, 0.72)

pub table color_of(kind: Kind) -> Rgb {
  :touch   => rgb(0.08, 0.62, 1)
  :ache    => rgb(1, 0.13, 0.07)
  :chord   => rgb(1, 0.62, 0.08)
  :stroke  => rgb(0.12, 1, 0.36)
  :blocker => rgb(0.24, 0.08, 1)
  :drawn   => rgb(1, 0.3, 0.7)
}

// A sense has the color of the figure's fibers that lead to it.
pub table color_of_sense(sense: Sense) -> Rgb {
  :touch  => color_of(:touch)
  :ache   => color_of(:ache)
  :chord  => color_of(:chord)
  :stroke => color_of(:stroke)
}
