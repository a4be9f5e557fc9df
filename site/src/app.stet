import widgets/toasts
import widgets/tooltips
import ./editor/clip_form { ClipForm }
import ./editor/clips { Clips }
import ./editor/overlay { Overlay }
import ./editor/preview { Preview }
import ./editor/project
import ./editor/side_panel { SidePanel }
import ./editor/toolbar { Toolbar }
import ./editor/top_bar { TopBar }
import ./editor/transport { Transport }

view Page() {
  <div class="editor dark">
    <TopBar/>
    <main>
      <Toolbar/>
      <div class="stage-room"><div class="stage"><Preview/><Overlay/></div></div>
    </main>
    <SidePanel/>
    <section class="timeline" aria-label="Timeline">
      <div class="timeline-bar">
        <Transport/>
        if project.film is some(film) { <ClipForm film={film}/> }
      </div>
      <div class="track-room"><Clips/></div>
    </section>
    <toasts.ToastList/>
    <tooltips.Tooltips/>
  </div>
}
