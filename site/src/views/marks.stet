// The pieces that the diagrams of ranges are made of. Each is placed across its positioned parent.
import ../format
import ../rules/span { Span }
import ./scale { Scale }

// An end that runs off the axis is left open, with an arrowhead.
pub view Bar(span: Span, scale: Scale, ...span) {
  <span
    class="bar"
    class.runs-before={span.earliest < scale.from}
    class.runs-after={span.latest > scale.to}
    style.left="{scale.percent(span.earliest)}%"
    style.width="{(scale.percent(span.latest) - scale.percent(span.earliest)).round_to(3)}%"
    ...
  ></span>
}

pub view Mark(time: Int, scale: Scale, ...span) {
  <span class="mark" style.left="{scale.percent(time)}%" ...></span>
}

// Labels zero, and the nearest whole seconds on each side of it.
pub view Axis(scale: Scale, zero: Str, labels_each_side: Int) {
  <div class="axis caption" aria-hidden="true">
    for second in -labels_each_side..=labels_each_side {
      <span class.zero={second == 0} style.left="{scale.percent(second * 1000)}%">
        if second == 0 { {zero} } else { "{format.signed(second)} s" }
      </span>
    }
  </div>
}
