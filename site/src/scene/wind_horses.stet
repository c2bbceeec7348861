// The colored papers that are thrown to the wind from a summit, when the record has been beaten.
import ../colors { flag_colors }
import ./geometry { scatter }

pub view WindHorses() {
  <g class="wind-horses">
    for n in 0..90 {
      to = scatter(n, 520.0, 280.0)
      <rect
        x="560"
        y="30"
        width="13"
        height="10"
        fill={flag_colors[n % flag_colors.size]}
        style.--to="{to.x - 60.0}px {to.y + 280.0}px"
        style.animation-delay="{n * 45}ms"
      />
    }
  </g>
}
