// How the sheet draws each skier, in its panels and its key. The units are millimetres.
import markup
import ../role { Role }
import ../svg { Point }

// No mark of a start or a miss goes further from its place.
pub const reach = 1.9

// The skiers' own colors print as the same grey, so the aimer's is darkened.
fn ink(role: Role) -> Literal {
  if role == :planner { role.color } else { "#6b2800" }
}

// For black and white, the planner has a solid line and a ring, and the aimer dashes and a diamond.
pub fn track_line(role: Role, path: Str) -> Html {
  dashes = if role == :planner { "none" } else { "1.4 .8" }
  """
    <path class="{role}-track" d="{path}" fill="none" stroke="{ink(role)}" stroke-width=".55" stroke-dasharray="{dashes}"/>
    """
}

pub fn start_mark(role: Role, at: Point) -> Html {
  shape: Html = match role {
    :planner => "<circle r=\"1.3\"/>"
    :aimer => "<path d=\"M0 -1.5 1.1 0 0 1.5 -1.1 0z\"/>"
  }

  """
    <g class="{role}-start" transform="translate({at.written()})" fill="none" stroke="#000" stroke-width=".35">{shape}</g>
    """
}

pub fn skid_band(role: Role, path: Str) -> Html {
  """
    <path class="{role}-skids" d="{path}" fill="none" stroke="{role.color}" stroke-opacity=".35" stroke-width="2.4" stroke-linecap="round" stroke-linejoin="round"/>
    """
}

pub fn miss_mark(role: Role, at: Point) -> Html {
  """
    <path class="{role}-miss" transform="translate({at.written()})" d="M-1.6 -1.6 1.6 1.6M-1.6 1.6 1.6 -1.6" stroke="{ink(role)}" stroke-width=".6"/>
    """
}
