// The first screen, where a desert is chosen.
import icons { Icon }
import ./game
import ./level { Crossing, Seed }
import ./records
import ./rules/desert
import ./rules/score { Goals, most_stars, seconds_text }

pub view Menu() {
  live suggested = Crossing.all.first_where(crossing => records.best(:crossing(crossing)) is none)
    else Crossing.first_light

  <section class="menu">
    <h1><small>"Riding the "</small>"Domino Wave"</h1>
    <p>
      "Run along the tops of giant dominoes as they fall. Your weight hurries the wave, stalls it or "
      "steers it, all the way to the oasis."
    </p>
    <ol class="crossings">
      for crossing in Crossing.all {
        <li><CrossingButton crossing={crossing} is_suggested={crossing == @suggested}/></li>
      }
    </ol>
    <WildForm/>
  </section>
}

view CrossingButton(crossing: Crossing, is_suggested: Bool) {
  live goals = Goals(crossing.desert().course)
  live best = records.best(:crossing(crossing))
  live stars = if @best is some(best) { @goals.stars(best) } else { 0 }

  <button
    class="crossing hour-{crossing.hour.name}"
    aria-label={crossing.title}
    autofocus={is_suggested}
    on.click={game.start(:crossing(crossing))}
  >
    <strong>{crossing.title}</strong>
    <small>
      if @best is some(best) {
        "Best {seconds_text(best.tenths)}"
      } else if is_suggested {
        "Start here"
      } else {
        {Int(crossing.forks).with_noun("fork", "forks")}
      }
    </small>
    <span class="stars" role="img" aria-label="{@stars} of {most_stars} stars">
      for star in 1..=most_stars {
        <span class="star" class.won={star <= @stars}><Icon name={icons.star}/></span>
      }
    </span>
    if @best?.is_flawless == true { <em class="flawless">"Flawless"</em> }
  </button>
}

view WildForm() {
  var seed: Seed? = Seed.of(1 + Random.below(9999))

  <form class="wild" on.submit={if @seed is some(seed) { game.start(:wild(seed)) }}>
    <label>"Or any seed, for a wild desert" <input inputmode="numeric" value={edit @seed}/></label>
    <button disabled={@seed is none}>"Cross it"</button>
  </form>
}
