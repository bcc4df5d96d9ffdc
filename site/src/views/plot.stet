// Plots blades by mass and moment. Each set is a triangle, inside a box the size of the tolerance,
// so a set is balanced just when its three corners are in its box.
import ../rules/blades { Blade, Name, Tolerance }
import ./scale { Scale }

const width = 520.0
const height = 400.0
const left = 62.0
const top = 24.0
const right = width - 8.0
const bottom = height - 40.0

pub data Group { key name: Name, blades: List<Blade> }

data Axes { mass: Scale, moment: Scale }

fn Axes.x(self, blade: Blade) -> F64 { @mass.at(F64(blade.balance.mass)) }
fn Axes.y(self, blade: Blade) -> F64 { @moment.at(F64(blade.balance.moment)) }

fn Axes.outline(self, blades: [Blade]) -> Text {
  blades.map(blade => "{@x(blade).to_fixed(1)},{@y(blade).to_fixed(1)}").join(" ")
}

// `loose` has the blades that are in none of the groups, and `former` has sets as they used to be.
pub view BalancePlot(
  label: Str,
  groups: [Group],
  loose: [Blade],
  tolerance: Tolerance,
  former: [Group] = [],
  named: [Name] = [],
) {
  all = groups.flat_map(group => group.blades) + loose
  axes = Axes {
    mass: Scale.around(all.map(blade => Int(blade.balance.mass)), tolerance.mass / 2, left, right),
    moment: Scale.around(
      all.map(blade => Int(blade.balance.moment)),
      tolerance.moment / 2,
      bottom,
      top,
    ),
  }

  <svg class="plot" viewBox="0 0 {width} {height}" role="img" aria-label={label}>
    <Grid axes={axes}/>
    for group in former {
      <polygon class="former" points={axes.outline(group.blades)}/>
    }
    for index, group in groups key group.name {
      <g class="group color-{index % 6 + 1}" data-set={group.name}>
        if not group.blades.is_empty() {
          <Allowance
            axes={axes}
            group={group}
            tolerance={tolerance}
            is_named_below={index % 2 == 1}
          />
        }
        <polygon points={axes.outline(group.blades)}/>
        for blade in group.blades {
          <Dot axes={axes} blade={blade} is_named={named.has(blade.serial)}/>
        }
      </g>
    }
    <g class="loose">
      for blade in loose { <Dot axes={axes} blade={blade} is_named={true}/> }
    </g>
  </svg>
}

view Grid(axes: Axes) {
  <g class="grid">
    for mass in axes.mass.ticks() {
      x = axes.mass.at(F64(mass))
      <line x1={x} x2={x} y1={top} y2={bottom}/>
      <text x={x} y={bottom + 16.0} text-anchor="middle">{mass.with_commas()}</text>
    }
    for moment in axes.moment.ticks() {
      y = axes.moment.at(F64(moment))
      <line x1={left} x2={right} y1={y} y2={y}/>
      <text x={left - 7.0} y={y + 4.0} text-anchor="end">{moment.with_commas()}</text>
    }
    <text class="axis" x="4" y="13">"Moment, kg·m"</text>
    <text class="axis" x={right} y={height - 4.0} text-anchor="end">"Mass, kg"</text>
  </g>
}

// Neighbors have their names on opposite sides, since their boxes often overlap.
view Allowance(axes: Axes, group: Group, tolerance: Tolerance, is_named_below: Bool) {
  (across, down) =
    (axes.mass.length_of(F64(tolerance.mass)), axes.moment.length_of(F64(tolerance.moment)))
  x = middle(group.blades.map(blade => axes.x(blade))) - across / 2.0
  y = middle(group.blades.map(blade => axes.y(blade))) - down / 2.0

  <rect x={x} y={y} width={across} height={down} rx="3"/>
  if is_named_below {
    <text class="set-name" x={x + across} y={y + down + 13.0} text-anchor="end">{group.name}</text>
  } else {
    <text class="set-name" x={x} y={y - 4.0}>{group.name}</text>
  }
}

fn middle(positions: [F64]) -> F64 {
  var least = positions[0], most = positions[0]
  for position in positions { (least, most) = (min(least, position), max(most, position)) }
  (least + most) / 2.0
}

view Dot(axes: Axes, blade: Blade, is_named: Bool) {
  (x, y) = (axes.x(blade), axes.y(blade))

  <circle
    class.damaged={blade.is_damaged()}
    cx={x}
    cy={y}
    r={if is_named { 5.5 } else { 4.0 }}
    data-dot={blade.serial}
    data-tip="{blade.serial}: {blade.balance.mass.with_commas()} kg, {blade.balance.moment.with_commas()} kg·m"
  />
  if is_named {
    <text class="dot-name" x={x - 8.0} y={y - 6.0} text-anchor="end">{blade.serial}</text>
  }
}
