// A tree's picture, which follows its style and the time of year.
import time
import ../../src/trees { Foliage, TreeDetails }
import ./bonsai_shapes

// The style sheet has colors for each of these.
type Leaves = bare | needles | fresh | green | autumn

table leaves_of(foliage: Foliage, month: time.Month) -> Leaves {
  :evergreen | _            => :needles
  :azalea    | _            => :green
  _          | 12 or 1 or 2 => :bare
  :blossom   | 3            => :bare
  _          | 3 or 4       => :fresh
  _          | 10 or 11     => :autumn
  _          | _            => :green
}

table is_in_flower(foliage: Foliage, month: time.Month) -> Bool {
  :blossom | 1..=3 => true
  :azalea  | 5..=6 => true
  _        | _     => false
}

// The name chooses the pot's glaze and scatters the leaves, so that two of a kind look different.
pub view Bonsai(tree: TreeDetails, month: time.Month) {
  live seed = tree.name.bytes.sum(byte => Int(byte))
  live shape = bonsai_shapes.shape_of(tree.style)
  live tufts = bonsai_shapes.tufts(@shape.pads, @seed)
  live leaves = leaves_of(tree.foliage, month)

  <svg
    class="bonsai leaves-{@leaves.name} glaze-{@seed % 4}"
    viewBox="0 0 200 170"
    aria-hidden="true"
  >
    <ellipse class="shadow" cx="100" cy="162" rx="72" ry="3"/>
    <path class="branches" d={@shape.branches}/>
    <path class="trunk" d={@shape.trunk}/>
    <path class="moss" d={@shape.moss}/>
    <path class="pot" d={@shape.pot}/>
    if @leaves is :bare {
      <path class="twigs" d={bonsai_shapes.twigs(@shape.pads)}/>
    } else {
      <path class="shade" d={dots(@tufts, 0, 0)}/>
      <path class="leaf" d={dots(@tufts, 2, 1)}/>
      <path class="light" d={dots(some_of(@tufts, 4), 4, 3)}/>
    }
    if is_in_flower(tree.foliage, month) {
      <path class="flowers" d={dots(some_of(@tufts, 3), 3, 4)}/>
    }
  </svg>
}

// For a screen that has no tree of its own to show.
pub view EmblemTree() {
  <div class="alcove"><Bonsai tree={TreeDetails { name: "Pine", species: "Pine" }} month={1}/></div>
}

// One path for many circles, each raised by `lift` and made smaller by `trim`.
fn dots(circles: [bonsai_shapes.Circle], lift: Int, trim: Int) -> Text {
  circles
    .map(circle => {
      radius = max(2, circle.radius - trim)
      "M{circle.x} {circle.y - lift - radius}a{radius} {radius} 0 1 0 .1 0z"
    })
    .join("")
}

// The last of every `count` circles.
fn some_of(circles: [bonsai_shapes.Circle], count: Int) -> List<bonsai_shapes.Circle> {
  circles.chunks(count).filter_map(chunk => chunk.last())
}
