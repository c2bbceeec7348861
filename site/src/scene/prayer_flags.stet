// The flags that have been won in this six, strung along the summit where a phone always shows
// them.
import ../colors { flag_colors }

// Three strings of these hold the 31 flags that a six can win.
const flags_a_string = 11

pub view PrayerFlags(count: Int) {
  <path class="poles" d="M618 62V5M480 146V60"/>
  <path class="cairns" d="M608 66l3 -9h4l1 -6h5l1 6h3l4 9ZM471 150l3 -8h3l1 -5h4l1 5h3l3 8Z"/>
  for string in 0..max(1, count.ceil_div(flags_a_string)) {
    <path class="string" d="M618 {7 + 17 * string}l-138 55"/>
  }
  for n in 0..count {
    (string, along) = (n / flags_a_string, F64(n % flags_a_string))
    <path
      class="prayer-flag"
      d="M{614.0 - 12.0 * along} {8.6 + F64(17 * string) + 4.78 * along}l-10 4v13l10 -4Z"
      fill={flag_colors[n % flag_colors.size]}
    />
  }
}
