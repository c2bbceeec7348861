// What a herder would want to know about one meadow.
import ../colors
import ../rules/meadow { Meadow }
import ../rules/route { Camp }
import ../words

pub view MeadowCard(heading: Str, camp: Camp, meadow: Meadow, ...section) {
  color = colors.ground(meadow)
  percent_eaten = (100 * meadow.eaten) / max(1, meadow.grown)
  <section aria-label={heading} ...>
    <p class="eyebrow">{heading}</p>
    <h2>{camp.title}</h2>
    <p class="site">"{camp.height.with_commas()} m, {words.slope(camp.slope)}"</p>
    <p
      class="growth"
      style.background-color="hsl({color.hue} {color.saturation}% {color.lightness / 2 + 46}%)"
    >
      {words.growth(meadow.growth())}
    </p>
    <dl>
      if meadow.growth() == :snowbound {
        <Figure name="Snow" amount="{meadow.snow.ceil_div(10)} cm"/>
      }
      // The herd can still eat grass that has been snowed on.
      if meadow.growth() != :snowbound or meadow.age > 0 {
        <Figure
          name="Goodness"
          amount={if meadow.age == 0 { "none" } else { "{meadow.quality()}%" }}
        />
      }
      <Figure name="Mouthfuls" amount={meadow.standing().with_commas()}/>
      <Figure name="Vigor" amount="{meadow.vigor}%" is_bad={meadow.vigor < 100}/>
      if meadow.eaten > 0 {
        <Figure
          name={if meadow.is_overgrazed() { "Overgrazed" } else { "Eaten" }}
          amount="{percent_eaten}%"
          is_bad={meadow.is_overgrazed()}
        />
      }
    </dl>
    <div class="gauge" class.bad={meadow.is_overgrazed()}>
      <div style.width="{percent_eaten}%"></div>
    </div>
  </section>
}

view Figure(name: Str, amount: Str, is_bad: Bool = false) {
  <div class.bad={is_bad}><dt>{name}</dt><dd>{amount}</dd></div>
}
