// The screen on which a snail is grown and admired.
import ../keeper
import ../rules/diary { days_to_grow }
import ./care_panel { CarePanel }
import ./shelf { Shelf }
import ./strip { Strip }
import ./turntable { Turntable }

pub view TankScreen() {
  <div class="tank">
    <section class="panel stage">
      <Nameplate/>
      <Turntable key={keeper.snail.id}/>
    </section>
    <Strip/>
    <div class="panel notes" tabindex="-1">
      <div class="age">
        <h3 id="age">"Day {keeper.snail.diary.age} of {days_to_grow}"</h3>
        <progress
          aria-labelledby="age"
          max={days_to_grow}
          value={keeper.snail.diary.age}
        ></progress>
      </div>
      if not keeper.snail.is_grown() { <CarePanel/> }
    </div>
    <Shelf
      label="Your snails"
      snails={keeper.snails}
      chosen={[keeper.snail.id]}
      on.choose={keeper.choose(value)}
    />
  </div>
}

view Nameplate() {
  <hgroup>
    <h2>{keeper.snail.name()}</h2>
    <p id="looks">"A {keeper.snail.egg.looks.description()}"</p>
  </hgroup>
}
