// A toy that shows how bands are built. It runs the server's own code on imaginary people.
import icons { Icon }
import ../../share/bands { Figures }
import ./wording

const tallest_stack = 6

pub view Explainer() {
  // How many people have each number of years.
  var headcounts: List<Int> = [2, 3, 1, 0, 2, 3, 2, 1]
  live built = bands.build(imaginary_people(@headcounts))

  <div class="card stack">
    <hgroup>
      <h2>"Try it: how the bands are built"</h2>
      <p>"Each dot is an imaginary member, above their years of experience. Add or remove some."</p>
    </hgroup>
    <div class="explainer">
      for years, _ in @headcounts key years {
        <Stack years={years} headcount={edit @headcounts[years]}/>
      }
      for band in @built key band.from {
        <p
          class="merged"
          style.grid-column="{band.from + 1} / {min(band.to + 1, @headcounts.size) + 1}"
        >
          {wording.year_range(band)}
        </p>
      }
      if @built.is_empty() {
        <p class="merged too-few">"Fewer than five, so nothing is published"</p>
      }
    </div>
    <small class="muted">
      "A band closes as soon as it has five people. If the last one is short, it joins the one before."
    </small>
  </div>
}

view Stack(years: Int, edit headcount: Int) {
  <div class="pile">
    <div class="dots" role="img" aria-label="{@headcount} with {wording.years(years)}">
      for i in 0..@headcount key i { <span></span> }
    </div>
    <strong>"{years}"</strong>
    <button
      class="ghost icon small"
      aria-label="Add someone with {wording.years(years)}"
      disabled={@headcount >= tallest_stack}
      on.click={@headcount += 1}
    >
      <Icon name={icons.plus}/>
    </button>
    <button
      class="ghost icon small"
      aria-label="Remove someone with {wording.years(years)}"
      disabled={@headcount == 0}
      on.click={@headcount -= 1}
    >
      <Icon name={icons.minus}/>
    </button>
  </div>
}

fn imaginary_people(headcounts: [Int]) -> List<Figures> {
  var people = List<Figures>()
  for years, headcount in headcounts { people.grow_by(headcount, Figures { years, pay: 50_000 }) }
  people
}
