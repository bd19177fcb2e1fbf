// My filters: those that have been added, and the form for another.
import icons { Icon }
import uploads
import ./drawer { OwnFilter }
import ./editor
import ./filter_form { ChosenFile, FilterForm }
import ./results_panel
import ./saving
import ./scan_files

var chosen: ChosenFile? = none

action read(file: File) {
  restart if running

  bytes = await Files.read_bytes(file)
  @chosen = ChosenFile { name: Files.name(file), text: bytes.map(it => scan_files.text_of(it)) }
}

fn close_form() {
  read.stop()
  @chosen = none
  Window.focus("choose-file")
}

pub view DrawerPanel() {
  <section class="panel drawer" aria-label="My filters" tabindex="-1">
    <header>
      <h2>"My filters"</h2>
      <uploads.FileButton
        id="choose-file"
        class="small"
        multiple={false}
        on.files={for file in value { read(file) }}
      >
        <Icon name={icons.file_up}/>"Choose a file"
      </uploads.FileButton>
    </header>
    if saving.has_failed {
      <p class="missed" role="alert">
        "This browser couldn't save your filters, so a reload will lose your latest changes to them."
      </p>
    } else if saving.is_unreadable {
      <p class="missed" role="alert">
        "Your saved filters couldn't be read. Please add them again."
      </p>
    }
    for i, loss in saving.losses key i { <p class="missed" role="alert">{loss.reason()}</p> }
    if not saving.mine.filters.is_empty() {
      <ul>
        for own in saving.mine.filters { <OwnRow own={own}/> }
      </ul>
    } else if @chosen is none {
      <p class="hint">
        "Search with up to ten filters of your own. Each line of a file has a wavelength in "
        "nanometers, and a transmission or an OD."
      </p>
    }
    if @chosen is some(file) { <FilterForm file={file} on.close={close_form()}/> }
  </section>
}

view OwnRow(own: OwnFilter) {
  <li>
    <div class="own">
      <button
        class="link"
        aria-label="Show {own.name} in the whole catalog"
        on.click={results_panel.go_to(own.name)}
      >
        <strong>{own.name}</strong>
      </button>
      <small class="hint">
        "{own.make.label}, {own.diameter.label} × {own.thickness} mm, ${own.price.with_commas()}, "
        "trusted to OD {own.trust}"
      </small>
    </div>
    <button
      class="ghost icon small"
      aria-label="Remove {own.name}"
      on.click={editor.set_mine(saving.mine.removing(own.name))}
    >
      <Icon name={icons.x}/>
    </button>
  </li>
}
