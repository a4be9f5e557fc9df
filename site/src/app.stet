import widgets/tooltips
import ./editor/preview { Preview }
import ./editor/transport { Transport }

view Page() {
  <div class="editor dark">
    <main>
      <Preview/>
      <Transport/>
    </main>
    <tooltips.Tooltips/>
  </div>
}
