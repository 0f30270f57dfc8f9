// A seed packet, with the garden on its front and the planting calendar on its back.
import widgets/dialog
import widgets/tooltips
import ./back { Back }
import ./front { Front }
import ./player
import ./speaker { Speaker, WebAudio }

with Speaker = WebAudio {}

claim before player.sow_afresh() { dialog.confirm returned true }

view Page() {
  <main class="light">
    <Front/>
    <Back/>
    <dialog.ConfirmDialog/>
    <tooltips.Tooltips/>
  </main>
}
