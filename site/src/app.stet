import widgets/dialog
import widgets/toasts
import widgets/tooltips
import ./editor/clip_form { ClipForm }
import ./editor/clips { Clips }
import ./editor/commands
import ./editor/damaged { Damaged }
import ./editor/gpx_report { GpxReport }
import ./editor/overlay { Overlay }
import ./editor/preview { Preview }
import ./editor/project
import ./editor/side_panel { SidePanel }
import ./editor/toolbar { Toolbar }
import ./editor/top_bar { TopBar }
import ./editor/transport { Transport }

view Page() {
  if not project.is_ready { return }
  <div
    class="editor dark"
    on.keydown={commands.press(event)}
    // The browser's own Undo and Redo go to the last field that was typed in, even from a menu.
    on.beforeinput={if commands.is_menu_open() { event.prevent_default() }}
  >
    <TopBar/>
    <main>
      if not project.damaged.is_empty() { <Damaged/> }
      if project.is_cut_off {
        <p class="alert danger" role="alert">
          "This browser won’t let the page reach its saved treks, so changes aren’t being kept. Reload to try again, or save your work as a file."
        </p>
      }
      <GpxReport/>
      <Toolbar/>
      <div class="stage-room"><div class="stage"><Preview/><Overlay/></div></div>
    </main>
    <SidePanel/>
    <section class="timeline" aria-label="Timeline">
      <div class="timeline-bar">
        <Transport/>
        if project.film is some(film) { <ClipForm film={film}/> }
      </div>
      <div class="track-room"><Clips/></div>
    </section>
    <commands.Help/>
    <dialog.ConfirmDialog/>
    <toasts.ToastList/>
    <tooltips.Tooltips/>
  </div>
}
