// A seed packet, with the garden on its front and the planting calendar on its back.
import ./back { Back }
import ./front { Front }
import ./speaker { Speaker, WebAudio }

with Speaker = WebAudio {}

view Page() {
  <main class="light">
    <Front/>
    <Back/>
  </main>
}
