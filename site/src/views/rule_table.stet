// An inherited table. Each entry is three cells, the cell that grows below them, and its origin.
import ../rules/explain
import ../rules/genome { Origin }
import ../rules/row { Entry, entry_count }
import ../rules/snail { Egg }

table symbol(origin: Origin) -> Str {
  :mother   => "M"
  :father   => "F"
  :mutation => "✦"
}

view OriginTag(origin: Origin) {
  <b class="origin from-{origin.name}" aria-hidden="true">{symbol(origin)}</b>
}

view Swatch(egg: Egg, is_on: Bool) {
  rgb = egg.looks.rgb(is_on)

  <i style.background-color="rgb({rgb >> 16} {(rgb >> 8) & 255} {rgb & 255})"></i>
}

// A parent's entries are all tagged with the part that it plays, which is `offered_as`.
pub view RuleTable(egg: Egg, current: Entry? = none, offered_as: Origin? = none) {
  <div class="entries">
    for entry in reverse 0..entry_count {
      description = if offered_as is none {
        explain.describe_entry(egg, entry)
      } else {
        explain.describe_effect(egg.genome.rule, entry)
      }
      <div
        class="entry"
        class.current={current == entry}
        role="img"
        aria-label={description}
        data-tip={description}
      >
        for at, is_on in explain.cells_of(entry) key at { <Swatch egg={egg} is_on={is_on}/> }
        <Swatch egg={egg} is_on={egg.genome.rule.entries[entry]}/>
        <OriginTag origin={offered_as else egg.genome.origins[entry]}/>
      </div>
    }
  </div>
}

pub view OriginKey(egg: Egg) {
  <p class="key">
    for origin in Origin.all {
      <span><OriginTag origin={origin}/>" {explain.source(egg, origin)}"</span>
    }
  </p>
}
