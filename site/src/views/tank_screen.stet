// The screen on which a snail is grown and admired.
import icons { Icon }
import widgets/dialog
import ../keeper
import ../rules/diary { days_to_grow }
import ../rules/explain { Place }
import ./care_panel { CarePanel, CareTally }
import ./grown_panel { GrownPanel }
import ./plan_panel { PlanPanel }
import ./rule_table { OriginKey, RuleTable }
import ./shelf { Shelf }
import ./strip { Strip }
import ./turntable { Turntable }

pub view TankScreen() {
  <div class="tank">
    <SnailOnShow key={keeper.snail.id}/>
    <Shelf
      label="Your snails"
      snails={keeper.snails}
      chosen={keeper.snail.id}
      on.choose={keeper.choose(value)}
    />
  </div>
}

view SnailOnShow() {
  var probe: Place? = none

  live entry = if @probe is some(probe) {
    explain.entry_used(keeper.whole_shell, probe)
  } else {
    none
  }

  <section class="panel stage">
    <Nameplate/>
    <Turntable/>
    if not keeper.snail.is_wild() {
      <button class="ghost small release" on.click={await offer_release()}>
        <Icon name={icons.waves}/>"Release"
      </button>
    }
  </section>
  <div class="bench">
    <Strip probe={edit @probe}/>
    <div class="panel notes" tabindex="-1">
      <AgeGauge/>
      if keeper.snail.is_grown() {
        <GrownPanel/>
      } else {
        <CarePanel/>
        <PlanPanel/>
      }
      <CareTally/>
      <section class="heredity" class.slim={not keeper.snail.is_grown()}>
        <h3>"Inherited table {keeper.snail.rule().number()}"</h3>
        <small class="muted">"Three neighbors decide the cell below. Dark is on."</small>
        <RuleTable egg={keeper.snail.egg} current={@entry}/>
        <OriginKey egg={keeper.snail.egg}/>
      </section>
    </div>
  </div>
}

view AgeGauge() {
  <div class="age">
    <h3 id="age">"Day {keeper.snail.diary.age} of {days_to_grow}"</h3>
    <progress aria-labelledby="age" max={days_to_grow} value={keeper.snail.diary.age}></progress>
  </div>
}

view Nameplate() {
  <hgroup>
    <h2>{keeper.snail.name()}</h2>
    <p id="looks">"A {keeper.snail.egg.looks.description()}"</p>
    <p id="descent">{keeper.snail.descent()}</p>
  </hgroup>
}

fn offer_release() {
  keeper.pause()
  (id, name) = (keeper.snail.id, keeper.snail.name())
  detail = "Its shell leaves the tank and the catalog for good. Its children stay."
  if await dialog.confirm(
    "Release {name} to the sea?",
    detail,
    accept: "Let it go",
    is_destructive: true,
  ) {
    await keeper.release(id)
  }
}
