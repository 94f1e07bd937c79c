import colors { Color }

// `across` is a percentage of the rack's width. CSS does the moving.
pub view Pipette(across: F64, is_lowered: Bool, is_full: Bool, color: Color) {
  <svg
    class="pipette"
    class.lowered={is_lowered}
    class.full={is_full}
    style.left="{across}%"
    viewBox="0 0 30 260"
    aria-hidden="true"
  >
    <rect class="grip" x="2" y="-20" width="26" height="116" rx="9"/>
    <rect class="display" x="9" y="48" width="12" height="32" rx="3"/>
    <path class="shaft" d="M8 96H22L20 196H10Z"/>
    <path class="tip" d="M8 190H22L16 260H14Z"/>
    <path class="load" d="M10.5 214H19.5L15.6 259H14.4Z" fill="{color}"/>
  </svg>
}
