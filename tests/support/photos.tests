// Pictures for tests.

import /healing/picture { Layout, Picture }
import ./sketches { Sketch }

pub data Photo { samples: List<u16>, layout: Layout }

// Each row is padded, so that a slip between the stride and the width shows.
const padding = 3

// A picture of the same size as `sketch`. `sample` is given x, y and the channel.
pub fn Photo.of(sketch: Sketch, channels: Int, sample: fn(Int, Int, Int) -> Int) -> Photo {
  stride = sketch.width * channels + padding
  samples = List.filled_by(sketch.height * stride - padding, i => {
    x = i % stride / channels
    if x < sketch.width { u16(sample(x, i / stride, i % stride % channels)) } else { 0xdead }
  })

  Photo { samples, layout: Layout { width: sketch.width, height: sketch.height, channels, stride } }
}

pub fn Photo.picture(self) -> Picture { Picture { samples: @samples, layout: @layout } }

pub fn Photo.at(self, x: Int, y: Int, channel: Int) -> Int {
  @samples[y * @layout.stride + x * @layout.channels + channel]
}

pub fn Photo.color(self, x: Int, y: Int) -> List<Int> {
  List.filled_by(@layout.channels, channel => @at(x, y, channel))
}

// A number from 0 to 65,535 that looks random, and depends only on the arguments.
pub fn noise(x: Int, y: Int, seed: Int) -> Int {
  var bits = u64.wrap(x + (y << 20) + (seed << 40)) +% 0x9e3779b97f4a7c15
  bits = (bits ^ (bits >> 30)) *% 0xbf58476d1ce4e5b9
  bits = (bits ^ (bits >> 27)) *% 0x94d049bb133111eb
  Int(bits >> 48)
}

pub type Channels = Int where 1 <= it <= 5
