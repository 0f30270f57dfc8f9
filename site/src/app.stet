// A seed packet, with the garden on its front and the planting calendar on its back.
import tab
import widgets/dialog
import widgets/toasts
import widgets/tooltips
import ./back { Back }
import ./calendar_storage
import ./clock
import ./encore
import ./front { Front }
import ./offer { Offer }
import ./player
import ./settings_storage
import ./sound
import ./speaker { Speaker, WebAudio }
import ./stage { Stage }
import ./tin_storage

with Speaker = WebAudio {}

claim before player.sow_afresh() { dialog.confirm returned true }
claim before calendar_storage.replace_harvests(_) { dialog.confirm returned true }
claim before tin_storage.save_without(_) { dialog.confirm returned true }

// Nothing else saves.
claim never uses Storage.set except [
  calendar_storage.add_harvest,
  calendar_storage.replace_harvests,
  settings_storage.choose_tuning,
  settings_storage.choose_voice,
  settings_storage.choose_volume,
  tin_storage.save_with,
  tin_storage.save_without,
]

// The tin isn't saved until whatever a crash took from it is back.
claim before tin_storage.save_with(_) { tin_storage.catch_up returned _ }
claim before tin_storage.save_without(_) { tin_storage.catch_up returned _ }

// The garden grows, and saves a harvest, only for someone who can see it or hear it.
claim before clock.play_beat() {
  tab.visible or (sound.switch == :on and settings_storage.volume > 0)
}

claim never uses Stage.advance except [clock.play_beat]
claim never uses calendar_storage.add_harvest except [clock.play_beat]

// Only the beat gives the speaker a tone.
claim never uses Speaker.play except [sound.play_tones]
claim never uses sound.play_tones except [clock.play_beat]

// After Mute, only Listen or a ▷ brings the sound back, and always at the slider's level.
claim never uses Speaker.switch_on except [front.toggle_sound, encore.toggle_encore]
claim before Speaker.switch_on(setting) { setting == settings_storage.volume }

claim before Speaker.set_volume(setting) {
  sound.switch == :on and setting == settings_storage.volume
}

view Page() {
  <main class="light">
    <Offer/>
    <Front/>
    <Back/>
    <dialog.ConfirmDialog/>
    <toasts.ToastList/>
    <tooltips.Tooltips/>
  </main>
}
