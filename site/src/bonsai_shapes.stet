// The outlines that a tree's picture is drawn from, in a box that's 200 wide and 170 high.
import random
import ../../src/trees { Style }

// A pad of foliage at the end of a branch, or one tuft of that.
pub data Circle { x: Int, y: Int, radius: Int }

pub data Shape {
  trunk: Text,
  branches: Text,
  pads: List<Circle>,
  pot: Text = "M50 139h100v5h-4l-5 14h-9v4h-9v-4H77v4h-9v-4h-9l-5-14h-4z",
  moss: Text = "M56 139q44-13 88 0z",
}

fn pads(places: [(Int, Int, Int)]) -> List<Circle> {
  places.map(((x, y, radius)) => Circle { x, y, radius })
}

pub fn shape_of(style: Style) -> Shape {
  match style {
    :informal => Shape {
      trunk: "M82 138C94 130 84 118 88 106C92 94 108 92 106 80C104 68 92 64 97 42h4C99 62 114 66 116 80C118 96 102 100 102 112C102 124 106 132 120 138z",
      branches: "M92 108Q72 98 52 104M112 88Q130 80 148 86M104 70Q86 62 68 68M100 58Q114 52 128 58",
      pads: pads([(52, 99, 29), (148, 81, 29), (68, 63, 23), (128, 53, 21), (98, 36, 25)]),
    }
    :formal => Shape {
      trunk: "M84 138Q94 132 94 116L99 28h2L106 116Q106 132 116 138z",
      branches: "M98 104L58 110M102 92L142 96M99 76L70 78M101 62L126 62M99 48L84 48",
      pads: pads([
        (58, 105, 29), (142, 91, 27), (70, 73, 23), (126, 58, 20), (85, 45, 17), (101, 27, 15),
      ]),
    }
    :slanting => Shape {
      trunk: "M62 138C76 130 78 114 92 98C104 84 120 72 132 46l4 2C128 74 112 90 103 104C94 118 92 130 100 138z",
      branches: "M96 102Q76 88 56 92M114 84Q136 84 156 94M122 70Q106 60 92 64",
      pads: pads([(56, 87, 28), (157, 89, 24), (92, 59, 22), (136, 42, 28)]),
    }
    :cascade => Shape {
      trunk: "M52 102C60 94 54 78 64 64C76 48 104 54 114 76C122 94 118 112 146 142l-2 2C112 116 112 98 105 82C97 66 80 62 74 72C68 82 72 96 80 102z",
      branches: "M72 62Q68 50 72 42M108 72Q122 62 136 68M116 104Q134 98 150 106",
      pads: pads([(74, 39, 27), (136, 63, 25), (152, 101, 23), (148, 141, 20)]),
      pot: "M38 102h56v5h-4l-6 51h-4v4h-7v-4H59v4h-7v-4h-4l-6-51h-4z",
      moss: "M42 102q24-10 48 0z",
    }
    :broom => Shape {
      trunk: "M84 138Q95 132 95 118V92h10v26Q105 132 116 138z",
      branches: "M97 96Q82 86 58 82M98 94Q90 72 76 58M100 94V42M102 94Q110 72 124 58M103 96Q118 86 142 82",
      pads: pads([
        (60, 78, 27), (140, 78, 27), (100, 68, 26), (74, 56, 27), (126, 56, 27), (100, 39, 29),
      ]),
    }
    :literati => Shape {
      trunk: "M90 138C98 126 84 112 90 96C96 80 116 76 112 58C110 46 98 44 100 28h3C103 42 115 44 117 57C121 78 102 84 97 98C93 112 106 126 104 138z",
      branches: "M114 54Q130 50 138 66M104 42Q88 40 76 50",
      pads: pads([(140, 65, 20), (74, 47, 17), (103, 25, 22)]),
      pot: "M70 139h60v4h-3q-2 12-10 15v4h-7v-4H90v4h-7v-4q-8-3-10-15h-3z",
      moss: "M74 139q26-10 52 0z",
    }
  }
}

// Scatters tufts over a low dome on each pad. The same seed always gives the same tree.
pub fn tufts(on_pads: [Circle], seed: Int) -> List<Circle> {
  var rng = random.new(seed), scattered = List<Circle>()
  for pad in on_pads {
    for step in -6..=6 {
      dome = pad.radius * (36 - step * step) / 90
      for rise in [0, dome] {
        scattered.push(Circle {
          x: pad.x + step * pad.radius / 7 + rng.below(5) - 2,
          y: pad.y - rise + rng.below(4),
          radius: 4 + rng.below(3) + dome / 6,
        })
      }
    }
  }

  scattered
}

// A path of bare twigs that fan out from each pad.
pub fn twigs(on_pads: [Circle]) -> Text {
  var path = ""
  for pad in on_pads {
    for step in -3..=3 {
      (across, up) = (step * pad.radius / 4, pad.radius * (14 - step * step) / 18)
      path.add("M{pad.x} {pad.y + 4}q{across * 2 / 3} -2 {across} {-up}")
      path.add("m{-across / 4} {up * 2 / 5}l{across / 3 + 2} {-up / 4}")
    }
  }

  path
}
