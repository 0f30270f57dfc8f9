// A seed packet, with the garden on its front and the planting calendar on its back.
import widgets/dialog
import widgets/tooltips
import ./back { Back }
import ./front { Front }
import ./player
import ./shed
import ./speaker { Speaker, WebAudio }

with Speaker = WebAudio {}

claim before player.sow_afresh() { dialog.confirm returned true }
claim before shed.keep_harvests(latest) { latest.size > 0 or dialog.confirm returned true }

// Only the beat gives the speaker a tone.
claim never uses Speaker.play except [player.sound_beat]

view Page() {
  <main class="light">
    <Front/>
    <Back/>
    <dialog.ConfirmDialog/>
    <tooltips.Tooltips/>
  </main>
}
