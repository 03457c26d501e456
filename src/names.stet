// Draws the name of each spout and bucket in the sculpture.
import markup
import ./lettering { line_room, shift_onto_page, size_to_fit }
import ./palette
import ./plan { Bucket, Plan, Point }
import ./scoop
import ./track { number }
import ./view { View, page_width }

const name_size = 12.0  // in pixels, as in style.html

// These go in front of all the rest of the sculpture, and style.html gives them a dark outline.
pub fn draw(plan: Plan, view: View) -> Html {
  var names = List<Html>()
  for spout in plan.spouts {
    name = draw_spout_name(spout.name, view.x(spout.x))
    names.push(placed(name, spout.nozzle(), view))
  }

  for index, bucket in plan.buckets {
    name = draw_bucket_name(bucket, palette.bucket_color(index), view)
    names.push(placed(name, bucket.pivot(), view))
  }

  """
    <g class="names">
    {names}</g>
    """
}

fn placed(name: Html, at: Point, view: View) -> Html {
  """
    <g transform="{view.move_to(at)}">
    {name}
    </g>

    """
}

// It's to the right of the pipe if there's room, and otherwise above it.
fn draw_spout_name(name: Str, x: F64) -> Html {
  if x + 12.0 + lettering.width(name, name_size) <= page_width - lettering.margin {
    return "<text x=\"12\" y=\"-14\">{name}</text>"
  }

  (shift, size) = (shift_onto_page(name, name_size, x), size_to_fit(name, name_size, line_room))
  """
    <text class="name" x="{shift}" y="-42" font-size="{size}">{name}</text>
    """
}

fn draw_bucket_name(bucket: Bucket, color: Str, view: View) -> Html {
  (scale, detail) = (view.scale_of(bucket), view.detail_of(bucket))
  label = "{bucket.name} · {bucket.capacity}"
  shift = shift_onto_page(label, name_size * detail, view.x(bucket.x))
  """
    <text class="name" x="{shift}" y="{number(scoop.floor_level * scale + 17.0 * detail)}" font-size="{size_to_fit(label, name_size * detail, line_room)}" fill="{color}">{label}</text>
    """
}
