// Clouds, and a storm that's snow above the freezing line and rain below it.
import ../rules/thaw { freezing_height }
import ../rules/weather { Weather }
import ./geometry { y_of }

const cloud = "M-70 0Q-76 -16 -54 -18Q-48 -38 -22 -30Q-6 -52 20 -34Q46 -38 50 -18Q78 -18 72 0Z"

pub view Skies(weather: Weather) {
  freezing_y = y_of(freezing_height(weather)).clamp(0.0, 620.0)

  <pattern id="flakes" width="90" height="100" patternUnits="userSpaceOnUse">
    <path
      d="M10 12h.1M52 26h.1M78 58h.1M30 66h.1M60 90h.1"
      stroke="#fff"
      stroke-width="4"
      stroke-linecap="round"
    />
  </pattern>
  <pattern id="drops" width="70" height="100" patternUnits="userSpaceOnUse">
    <path d="M12 6l-2 14M48 30l-2 14M26 58l-2 14M62 80l-2 14" stroke="#e3f1fb" opacity="0.7"/>
  </pattern>
  <g class="skies {weather.sky.name}">
    <rect class="gloom" width="1000" height="620"/>
    <Cloud x={190.0} y={172.0} size={0.8}/>
    <Cloud x={900.0} y={62.0} size={0.6}/>
    <g class="overcast">
      <Cloud x={385.0} y={112.0} size={1.4}/>
      <Cloud x={560.0} y={56.0} size={0.9}/>
      <Cloud x={790.0} y={112.0} size={1.1}/>
      <Cloud x={80.0} y={230.0} size={1.1}/>
    </g>
    if weather.sky == :stormy {
      <clipPath id="frozen"><rect width="1000" height={freezing_y}/></clipPath>
      <clipPath id="thawed"><rect y={freezing_y} width="1000" height="620"/></clipPath>
      <g clip-path="url(#frozen)">
        <rect class="flakes" y="-100" width="1000" height="720" fill="url(#flakes)"/>
      </g>
      <g clip-path="url(#thawed)">
        <rect class="drops" y="-100" width="1000" height="720" fill="url(#drops)"/>
      </g>
    }
  </g>
}

view Cloud(x: F64, y: F64, size: F64) {
  <g transform="translate({x} {y}) scale({size})"><path class="cloud" d={cloud}/></g>
}
