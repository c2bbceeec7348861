// The sky and the body of the mountain, on which the snow retreats and the green climbs.
import ../colors
import ../rules/mountain { Mountain }
import ../rules/route { Camp }
import ./geometry { shady_flank, snowline, sunny_flank, y_of }

const outline = "M0 620V492L48 470 92 452 140 412 188 392 232 356 276 338 318 282 352 240 402 204"
  + " 446 184 486 132 528 100 580 86 628 52 652 50 690 16 716 46 742 62 772 46 806 88 842 116"
  + " 886 126 930 168 968 176 1000 200V620Z"

const shade = "M690 16 700 70 728 120 716 170 680 222 664 280 646 320 598 372 560 430 548 490"
  + " 500 550 480 620H1000V0Z"

const crags =
  "M690 16 668 66 684 58 676 96 700 70ZM628 52 596 96 622 84ZM772 46 764 100 784 84 800 126"
    + " 806 88ZM486 132 462 196 486 178 492 152ZM886 126 880 168 902 160 926 196 930 168ZM352 240 322 312"
    + " 346 296ZM232 356 206 402 236 384ZM728 150 752 176 738 178 760 206 716 190ZM900 364 940 350 976 384"
    + " 944 380 930 406 912 384Z"

// The lower edge of the snow, with tongues that lie on in the gullies.
const snow_sheet = "M0 -700V0"
  + "l18 -7 14 9 12 13 9 -17 22 -5 16 10 13 -9 11 21 10 -16 20 -8 22 9".repeat(6)
  + "V-700Z"

pub view Backdrop() {
  <linearGradient id="sky" x2="0" y2="1">
    <stop offset="0" stop-color="#3f83c4"/>
    <stop offset="0.45" stop-color="#a3cfe8"/>
    <stop offset="0.75" stop-color="#fbeccd"/>
  </linearGradient>
  <rect width="1000" height="620" fill="url(#sky)"/>
  <g fill="#fff6d4">
    <circle cx="372" cy="78" r="66" opacity="0.14"/>
    <circle cx="372" cy="78" r="44" opacity="0.25"/>
    <circle cx="372" cy="78" r="27"/>
  </g>
  <path
    fill="#a5bdd8"
    d="M0 300 52 246 84 268 146 196 196 254 232 232 290 286 400 250 900 130 956 84 1000 122V620H0Z"
  />
  <path
    fill="#eef4fb"
    d="M146 196 104 245 128 238 138 258 154 234 178 250 196 254ZM52 246 22 277 46 270 58 282 84 268ZM956 84 916 117 946 112 962 128 976 114 1000 122Z"
  />
  <path fill="#819fbb" d="M0 372 60 330 104 350 170 306 230 330 330 300V620H0Z"/>
  <path fill="#64879a" d="M0 424 44 400 96 414 150 384 260 400V620H0Z"/>
}

pub view Land(mountain: Mountain) {
  <clipPath id="outline"><path d={outline}/></clipPath>
  <clipPath id="shade"><path d={shade}/></clipPath>
  <g clip-path="url(#outline)">
    <Flank id="sunny-flank" mountain={mountain} camps={sunny_flank}/>
    <g clip-path="url(#shade)"><Flank id="shady-flank" mountain={mountain} camps={shady_flank}/></g>
    <path d={crags} fill="#5d6273" opacity="0.5"/>
    <g fill="#23301c" opacity="0.05">
      <path d="M0 520Q150 470 330 484T640 476 1000 452V620H0Z"/>
      <path d="M200 384Q360 330 520 348T1000 372V420Q760 360 540 384T200 384Z"/>
      <path d="M330 620Q560 540 760 556T1000 530V620Z"/>
    </g>
    <path d={shade} fill="#22356e" opacity="0.2"/>
  </g>
}

view Flank(id: Literal, mountain: Mountain, camps: [Camp]) {
  <linearGradient id={id} x2="0" y2="1">
    for camp in reverse camps {
      color = colors.grass(mountain.meadow(camp))
      <stop
        offset={y_of(camp.height) / 620.0}
        stop-color="hsl({color.hue * 2 / 3 + 32} {color.saturation * 3 / 4}% {color.lightness / 2 + 25}%)"
      />
    }
  </linearGradient>
  <rect width="1000" height="620" fill="url(#{id})"/>
  <path class="snow {id}" d={snow_sheet} style.translate="0 {y_of(snowline(mountain, camps))}px"/>
}
