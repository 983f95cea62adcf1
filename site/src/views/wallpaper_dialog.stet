// A finished shell as wallpaper. What's downloaded is the very canvas that's shown.
import browser
import icons { Icon }
import widgets/dialog
import widgets/toasts
import ../paint/wallpaper { Layout, Paper }
import ../rules/repeat
import ../rules/snail { Snail }
import ./picture { Picture }

pub view WallpaperDialog(snail: Snail, on.close) {
  var layout = Layout {}
  var is_repeat_only = false

  live rows = snail.shell().rows
  live motif = repeat.motif_of(@rows)
  live tile = if @is_repeat_only and @motif is some(motif) { motif } else { @rows }

  <dialog.Dialog class="wallpaper" aria-label="Wallpaper" on.close={on.close()}>
    <header>
      <h2>"{snail.name()}, unrolled"</h2>
      <button class="primary" on.click={await download("{snail.name()} wallpaper.png")}>
        <Icon name={icons.download}/>"Download"
      </button>
      <button autofocus on.click={on.close()}>"Close"</button>
    </header>
    <Picture
      id="wallpaper"
      class="sheet"
      subject={:tiled(@tile, snail.egg.looks, @layout)}
      aria-label="{snail.name()}'s pattern, tiled"
    />
    <div class="options">
      <LayoutFields layout={edit @layout} last_row={@rows.size - 1}/>
      <label>
        <input
          type="checkbox"
          role="switch"
          disabled={@motif is none}
          checked={edit @is_repeat_only}
        />
        if @motif is some(motif) { "Only the {motif.size}-row repeat" } else { "No repeat to tile" }
      </label>
    </div>
  </dialog.Dialog>
}

view LayoutFields(edit layout: Layout, last_row: Int) {
  <select aria-label="Paper" value={edit @layout.paper}>
    for paper in Paper.all {
      <option value={paper.name}>"{paper.label}, {paper.width} × {paper.height}"</option>
    }
  </select>
  <label class="slider">
    "Cell size"<input type="range" min="2" max="24" value={edit @layout.cell_size}/>
  </label>
  <label class="slider">
    "Slide along"<input type="range" min="0" max={last_row} value={edit @layout.first_row}/>
  </label>
  <label><input type="checkbox" role="switch" checked={edit @layout.is_mirrored}/>"Mirror"</label>
}

fn download(name: Str) {
  canvas = document.element("canvas#wallpaper")
  png = await canvas.blob("image/png")
    else return toasts.show("This browser couldn't make the picture.", kind: :error)
  Files.download(File([png], name, type: "image/png"))
}
