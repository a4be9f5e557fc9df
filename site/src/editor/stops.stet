// The itinerary as a table, with a form for the rest of the selected stop.
import fields
import icons { Icon }
import extra/data_table
import widgets/toasts
import ../paint/pen { day_color }
import ../rules/entry { whole_number }
import ../rules/motion { pause_clip }
import ../rules/route { Day, Height, Kind, Place, Priority, Stop, day_advice, height_advice }
import ./project
import ./selection
import ./tools

data Row { index: Int, name: Text, height: Int, day: Int }
Row is fields.Fields

pub view Stops() {
  live stops = project.trek.route.stops
  live rows = List.filled_by(@stops.size, index => {
    stop = @stops[index]
    Row { index, name: stop.place.name, height: stop.place.height, day: stop.day }
  })

  // The order is the route's, so nothing sorts.
  live columns = [
    data_table.column("name", "Name", sortable: false),
    data_table.column("height", "Height (m)", sortable: false, width: 92, numeric: true),
    data_table.column("day", "Day", sortable: false, width: 64, numeric: true),
  ]
  live table = data_table.table(@rows, row => "{row.index}", @columns, is_paged: false)

  // A stop that's chosen on the map or the timeline may be out of sight here.
  task reveal_selected {
    restart on selection.stop

    index = selection.stop else return

    // On a narrow screen the table is below the map, which would be scrolled out from under a drag.
    if Window.matches_media("(width < 900px)") { return }
    await next_draw()
    Window.reveal_row("stop-table", "{index}")
  }

  <data_table.Table
    id="stop-table"
    class="stop-table"
    table={@table}
    label="Stops"
    empty="There are no stops yet. Draw on the map to add some."
    cards={false}
  >
    view cell(row, field) {
      if @stops.get(row.index) is some(stop) { <Cell index={row.index} stop={stop} field={field}/> }
    }
  </data_table.Table>
  if selection.stop is some(index) and @stops.get(index) is some(stop) {
    <StopForm stop={stop}/>
  }
}

view Cell(index: Int, stop: Stop, field: Str) {
  <div
    class="cell"
    class.selected={selection.stop == index}
    style.--day={day_color(stop.day)}
    on.focusin={selection.go_to_clip(pause_clip(index))}
  >
    match field {
      "name" => {
        <KindIcon kind={stop.place.kind}/>
        <input
          aria-label="Name of stop {index + 1}"
          placeholder="No label"
          maxlength="40"
          value={stop.place.name}
          on.input={describe(stop, Place { ..stop.place, name: value }, field: "name {index}")}
        />
      }
      "height" => {
        <input
          class="height"
          inputmode="numeric"
          aria-label="Height of stop {index + 1}"
          value="{stop.place.height}"
          on.change={set_height(stop, value)}
        />
      }
      else => {
        <input
          class="day"
          inputmode="numeric"
          aria-label="Day of stop {index + 1}"
          value="{stop.day}"
          on.change={set_day(index, value)}
        />
      }
    }
  </div>
}

// The fields hold text, since one that held a Height or a Day wouldn't say what its range is.
fn set_height(stop: Stop, typed: Str) {
  if whole_number(typed) is some(number) and Height.of(number) is some(height) {
    describe(stop, Place { ..stop.place, height })
  } else {
    toasts.show(height_advice, kind: :warning)
  }
}

fn set_day(index: Int, typed: Str) {
  if whole_number(typed) is some(number) and Day.of(number) is some(day) {
    project.change(trek => trek.route.set_day(index, day))
  } else {
    toasts.show(day_advice, kind: :warning)
  }
}

view KindIcon(kind: Kind) {
  <Icon
    name={match kind {
      :camp => icons.tent
      :village => icons.house
      :pass => icons.flag_triangle_right
      :summit => icons.mountain
      :lake => icons.droplet
    }}
  />
}

view StopForm(stop: Stop) {
  <section class="stop-form" aria-label="The selected stop">
    <label>
      "Kind"
      <select
        value={stop.place.kind}
        on.change={describe(stop, Place { ..stop.place, kind: value })}
      >
        for kind in Kind.all { <option value={kind.name}>{kind.label}</option> }
      </select>
    </label>
    <label>
      "Name’s priority"
      <PrioritySelect stop={stop}/>
    </label>
    <button aria-label="Remove this stop" on.click={tools.remove_selected()}>
      <Icon name={icons.trash}/>
      "Remove"
    </button>
  </section>
}

pub view PrioritySelect(stop: Stop, ...select) {
  <select
    value={stop.place.priority}
    on.change={describe(stop, Place { ..stop.place, priority: value })}
    ...
  >
    for priority in Priority.all { <option value={priority.name}>{priority.label}</option> }
  </select>
}

fn describe(stop: Stop, place: Place, field: Str = "") {
  project.change(trek => trek.route.describe(stop.at, place), field: field)
}
