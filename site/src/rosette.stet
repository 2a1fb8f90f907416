// A prize ribbon, as a county fair gives them.
import ./rules/chest { Ribbon }

const pleats = 16

pub view Rosette(ribbon: Ribbon, ...svg) {
  <svg
    class="rosette {ribbon.name}"
    viewBox="-32 -32 64 92"
    role="img"
    aria-label="A {ribbon.name} ribbon"
    ...
  >
    <path class="tail" d="M-14 10l-10 44l11-6l7 10l9-44z"/>
    <path class="tail" d="M14 10l10 44l-11-6l-7 10l-9-44z"/>
    for pleat in 0..pleats {
      <path
        class="pleat"
        d="M0 0l-7-27q7-5 14 0z"
        transform="rotate({F64(pleat) * 360.0 / F64(pleats)})"
      />
    }
    <circle class="button" r="16"/>
    <path class="star" d="M0-11l3 8l8 3l-8 3l-3 8l-3-8l-8-3l8-3z"/>
  </svg>
}
