// The back of the packet: the calendar, the seed tin, and the growing advice.
import widgets/dialog
import ./calendar_storage
import ./calendar_view { Calendar }
import ./player
import ./settings_storage
import ./tin_storage
import ./tin_view { SeedTin }
import ./tone { Voice }
import ./tuning { Tuning }

action ask_to_sow_afresh() {
  skip if running

  is_sure = await dialog.confirm(
    "Open a new packet?",
    detail: "This garden and its calendar will be dug up, and new seeds sown.",
    accept: "Dig it up",
    decline: "Keep growing",
    is_destructive: true,
  )
  if is_sure { player.sow_afresh() }
}

action ask_to_keep_this_garden() {
  skip if running

  is_sure = await dialog.confirm(
    "Keep this calendar instead?",
    detail: "It will replace the one that the other tab saved.",
    accept: "Replace it",
    decline: "Leave it",
    is_destructive: true,
  )
  if is_sure { player.keep_this_garden() }
}

pub view Back() {
  <section class="packet back" aria-label="Back of the packet">
    <p class="flap">"Yeti Crab · Kiwa puravida · A Hardy Perennial"</p>
    <div class="frame" tabindex="-1">
      <DamageNotice/>
      <TinDamageNotice/>
      if player.is_supplanted { <Supplanted/> }
      <Calendar/>
      <SeedTin/>
      <Directions/>
      <footer>
        <InstrumentChoices/>
        <button on.click={ask_to_sow_afresh()}>"New packet"</button>
      </footer>
    </div>
  </section>
}

view DamageNotice() {
  // This is read once, as the page opens, since the first harvest replaces the damaged save.
  var is_showing = calendar_storage.is_damaged

  if @is_showing {
    <div class="notice">
      <p role="alert">"The saved calendar couldn't be read, so a new packet was sown."</p>
      <button class="small" on.click={@is_showing = false}>"Dismiss"</button>
    </div>
  }
}

view TinDamageNotice() {
  var is_showing = false

  // The notice stays after a Keep has replaced the damaged tin.
  task notice_damage {
    run while tin_storage.is_damaged

    @is_showing = true
  }

  if @is_showing {
    <div class="notice">
      <p role="alert">"The saved tin couldn't be read, so it starts empty."</p>
      <button class="small" on.click={@is_showing = false}>"Dismiss"</button>
    </div>
  }
}

view Supplanted() {
  <div class="notice supplanted">
    <p role="alert">
      "Another tab has changed the saved calendar, so this one isn’t being kept. Reload to take up the saved one."
    </p>
    <button class="small" on.click={ask_to_keep_this_garden()}>"Keep this one"</button>
  </div>
}

view InstrumentChoices() {
  <label>
    "Tuning"
    <select
      value={settings_storage.instrument.tuning}
      on.change={settings_storage.choose_tuning(value)}
    >
      for choice in Tuning.all { <option value={choice.name}>{choice.label}</option> }
    </select>
  </label>
  <label>
    "Voice"
    <select
      value={settings_storage.instrument.voice}
      on.change={settings_storage.choose_voice(value)}
    >
      for choice in Voice.all { <option value={choice.name}>{choice.label}</option> }
    </select>
  </label>
}

view Directions() {
  <dl>
    <div>
      <dt>"To grow"</dt>
      <dd>
        "Sow in total darkness. Each bristle is a note, and ripens from a tick to a hum as the rising water feeds it."
      </dd>
    </div>
    <div>
      <dt>"To tend"</dt>
      <dd>
        "Thrives on neglect. If you must help, nudge the current. The favored arm sings louder and ripens faster."
      </dd>
    </div>
    <div>
      <dt>"To harvest"</dt>
      <dd>
        "Leave it to the crab, who always misses a few specks. They never come quite true from seed."
      </dd>
    </div>
  </dl>
}
