// The tabs beside the map.
import widgets/tabs
import ./name_report { NameReport }
import ./project
import ./settings { Settings }
import ./stops { Stops }

pub table Tab | label: Str {
  stops       | "Stops"
  names       | "Names"
  trek        | "Trek"
}

var current = Tab.stops

pub fn show(tab: Tab) { @current = tab }

pub view SidePanel() {
  <aside>
    <tabs.Tabs
      id="side"
      aria-label="Details"
      items={Tab.all}
      selected={@current}
      on.select={show(value)}
    >
      view label(tab) { {tab.label} }
    </tabs.Tabs>
    <tabs.Panel id="side" class="panel" key={project.trek.id}>
      match @current {
        :stops => <Stops/>
        :names => if project.film is some(film) {
          <NameReport film={film}/>
        } else {
          <p class="muted">"Draw a route, and its names will be listed here."</p>
        }
        :trek => <Settings/>
      }
    </tabs.Panel>
  </aside>
}
