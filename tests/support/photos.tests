// Pictures for tests, and ways to call the library on them.

import /healing/picture { Layout, Picture }
import /seamless { HealedFlaw, Options, Refusal, Repair, heal, heal_each }
import ./sketches { Sketch }

pub data Photo { samples: List<u16>, layout: Layout }

// Each row is padded, so that a slip between the stride and the width shows.
const padding = 3

// A picture of the same size as `sketch`. `sample` is given x, y and the channel.
pub fn Photo.of(sketch: Sketch, channels: Int, sample: fn(Int, Int, Int) -> Int) -> Photo {
  stride = sketch.width * channels + padding
  samples = List.filled_by(sketch.height * stride - padding, i => {
    x = i % stride / channels
    if x < sketch.width { u16(sample(x, i / stride, i % stride % channels)) } else { 0xdead }
  })

  Photo { samples, layout: Layout { width: sketch.width, height: sketch.height, channels, stride } }
}

pub fn Photo.picture(self) -> Picture { Picture { samples: @samples, layout: @layout } }

pub fn Photo.at(self, x: Int, y: Int, channel: Int) -> Int {
  @samples[y * @layout.stride + x * @layout.channels + channel]
}

pub fn Photo.color(self, x: Int, y: Int) -> List<Int> {
  List.filled_by(@layout.channels, channel => @at(x, y, channel))
}

pub fn Photo.with_sample(self, x: Int, y: Int, level: u16) -> Photo {
  var photo = copy self
  photo.samples[y * @layout.stride + x] = level
  photo
}

// A number from 0 to 65,535 that looks random, and depends only on the arguments.
pub fn noise(x: Int, y: Int, seed: Int) -> Int {
  var bits = u64.wrap(x + (y << 20) + (seed << 40)) +% 0x9e3779b97f4a7c15
  bits = (bits ^ (bits >> 30)) *% 0xbf58476d1ce4e5b9
  bits = (bits ^ (bits >> 27)) *% 0x94d049bb133111eb
  Int(bits >> 48)
}

pub type Channels = Int where 1 <= it <= 5

pub fn Photo.heal(edit self, sketch: Sketch, options: Options = Options {}) -> Repair {
  heal(edit @samples, @layout, sketch.bytes, options)
}

pub fn Photo.heal_each(
  edit self,
  sketch: Sketch,
  subject: [u8]? = none,
  options: Options = Options {},
) -> List<HealedFlaw> {
  heal_each(edit @samples, @layout, sketch.bytes, subject, options)
}

// Expects a call to be refused and change nothing, and returns why.
pub fn Photo.refusal(
  self,
  sketch: Sketch,
  subject: [u8]?,
  options: Options = Options {},
) -> Refusal {
  var photo = copy self
  _ = photo.heal_each(sketch, subject, options) catch refusal {
    expect photo == self
    return refusal
  }

  panic("the call wasn't refused")
}

// Heals a copy by each call, expects the two to agree on the one flaw, and returns what they gave.
pub fn Photo.healed_by_both(
  self,
  sketch: Sketch,
  options: Options = Options {},
) -> (Repair, Photo) {
  var photo = copy self, other = copy self
  repair = photo.heal(sketch, options)
  expect other.heal_each(sketch, none, options).map(it => (it.source, it.clipped_samples))
    == [(repair.source, repair.clipped_samples)]
  expect other == photo
  (repair, photo)
}

// Expects both calls to be refused for the same problem and change nothing, and returns why.
pub fn Photo.refused_by_both(self, sketch: Sketch, options: Options) -> Refusal {
  refusal = @refusal(sketch, none, options)
  var photo = copy self
  expect photo.heal(sketch, options) fails problem and problem == refusal.problem
  expect photo == self
  refusal
}
