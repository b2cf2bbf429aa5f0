// The badge that stands for each kind of thing, on the wall and in the notebook.
import ./things { Kind }

pub const badge_radius: F32 = 10

pub table color_of(kind: Kind) -> Literal {
  :pipe   => "#6fd6ff"
  :hollow => "#ffd866"
  :phone  => "#86f0a8"
  :cover  => "#b9bec6"
}

table outline_of(kind: Kind) -> Literal {
  :pipe   => "M-5 4h5v-8h5M-5 2v4M5-6v4"
  :hollow => "M-5 1c-1-4 2-6 4-5s6-1 6 3-3 3-4 5-5 1-6-3z"
  :phone  => "M-3-5.5h6v11h-6zM-.5 3h1"
  :cover  => "M0-5a5 5 0 0 0 0 10a5 5 0 0 0 0-10M-2 0h.1M2 0h.1"
}

// This is for use inside an svg. It's centered on the origin.
pub view BadgeShape(kind: Kind) {
  <g stroke={color_of(kind)} stroke-width="1.4" stroke-linecap="round" stroke-linejoin="round">
    <circle r={badge_radius} fill="#15110e"/>
    <path d={outline_of(kind)} fill="none"/>
  </g>
}

pub view Badge(kind: Kind) {
  <svg viewBox="-11 -11 22 22" class="kind-badge" aria-hidden="true"><BadgeShape kind={kind}/></svg>
}
