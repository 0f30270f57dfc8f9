// The back of the packet: the calendar, the seed tin, and the growing advice.
import widgets/dialog
import ./calendar_view { Calendar }
import ./notices { Notices }
import ./player
import ./settings_storage
import ./tin_view { SeedTin }
import ./tone { Voice }
import ./tuning { Tuning }

action ask_to_sow_afresh() {
  skip if running

  is_sure = await dialog.confirm(
    "Open a new packet?",
    detail: "This garden and its calendar will be dug up, and new seeds sown.",
    accept: "Dig it up",
    decline: "Keep growing",
    is_destructive: true,
  )
  if is_sure { player.sow_afresh() }
}

pub view Back() {
  <section class="packet back" aria-label="Back of the packet">
    <p class="flap">"Yeti Crab · Kiwa puravida · A Hardy Perennial"</p>
    <div class="frame" tabindex="-1">
      <Notices/>
      <Calendar/>
      <SeedTin/>
      <Directions/>
      <footer>
        <InstrumentChoices/>
        <button on.click={ask_to_sow_afresh()}>"New packet"</button>
      </footer>
    </div>
  </section>
}

view InstrumentChoices() {
  <label>
    "Tuning"
    <select
      value={settings_storage.instrument.tuning}
      on.change={settings_storage.choose_tuning(value)}
    >
      for choice in Tuning.all { <option value={choice.name}>{choice.label}</option> }
    </select>
  </label>
  <label>
    "Voice"
    <select
      value={settings_storage.instrument.voice}
      on.change={settings_storage.choose_voice(value)}
    >
      for choice in Voice.all { <option value={choice.name}>{choice.label}</option> }
    </select>
  </label>
}

view Directions() {
  <dl>
    <div>
      <dt>"To grow"</dt>
      <dd>
        "Sow in total darkness. Each bristle is a note, and ripens from a tick to a hum as the rising water feeds it."
      </dd>
    </div>
    <div>
      <dt>"To tend"</dt>
      <dd>
        "Thrives on neglect. If you must help, nudge the current. The favored arm sings louder and ripens faster."
      </dd>
    </div>
    <div>
      <dt>"To harvest"</dt>
      <dd>
        "Leave it to the crab, who always misses a few specks. They never come quite true from seed."
      </dd>
    </div>
  </dl>
}
