// How much of each group of requirements has been met.
import ../desk
import ../rules/hours
import ../rules/requirements { Area }

pub view Progress() {
  <section class="panel progress" aria-label="Requirements">
    <header class="heading"><h2>"Requirements"</h2></header>
    <ul class="bare">
      for area in requirements.areas_of(desk.file.degree.courses) { <AreaRow area={area}/> }
      <Electives/>
    </ul>
  </section>
}

view AreaRow(area: Area) {
  live met = area.courses.filter(course => desk.ledger.is_granted(course.code))

  <li>
    <p><b>{area.name}</b> <span>"{@met.size} of {area.courses.size}"</span></p>
    <div class="pips" aria-hidden="true">
      for at in 0..area.courses.size { <i class.met={at < @met.size}></i> }
    </div>
    if not @met.is_empty() {
      <small>{@met.map(course => course.code).join(", ")}</small>
    }
  </li>
}

view Electives() {
  live shortfall = desk.outstanding.shortfall
  live over_cap = desk.accounts.sum(account => account.granted_over)
  live needed = desk.file.degree.elective_hours + @shortfall
  live filled = @needed - desk.outstanding.elective_hours

  if @needed == 0 { return }
  <li>
    <p><b>"Electives"</b> <span>"{hours.figure(@filled)} of {hours.phrase(@needed)}"</span></p>
    <div class="track" aria-hidden="true">
      <i style.width="{@filled.units * 100 / @needed.units}%"></i>
    </div>
    if @shortfall > @over_cap {
      <small>"Includes {hours.figure(@shortfall - @over_cap)} that grants fell short by"</small>
    }
    if @over_cap > 0 {
      <small>"Includes {hours.figure(@over_cap)} that grants put over the cap"</small>
    }
  </li>
}
