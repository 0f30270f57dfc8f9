// What the back of the packet says when a save is damaged, or another tab has taken it over.
import widgets/dialog
import ./calendar_storage
import ./player
import ./tin_storage

pub view Notices() {
  // The calendar's is decided once, as the page opens, since that's when a new packet is sown.
  var shows_calendar_damage = calendar_storage.is_damaged

  // The tin's can come at any time. Each stays after the damaged save has been replaced.
  var shows_tin_damage = false

  task notice_tin_damage {
    run while tin_storage.is_damaged

    @shows_tin_damage = true
  }

  if @shows_calendar_damage {
    <DamageNotice on.dismiss={@shows_calendar_damage = false}>
      "The saved calendar couldn't be read, so a new packet was sown."
    </DamageNotice>
  }
  if @shows_tin_damage {
    <DamageNotice on.dismiss={@shows_tin_damage = false}>
      "The saved tin couldn't be read, so it starts empty."
    </DamageNotice>
  }
  if player.is_supplanted { <Supplanted/> }
}

view DamageNotice(children: view(), on.dismiss) {
  <div class="notice">
    <p role="alert">children()</p>
    <button class="small" on.click={on.dismiss()}>"Dismiss"</button>
  </div>
}

view Supplanted() {
  <div class="notice supplanted">
    <p role="alert">
      "Another tab has changed the saved calendar, so this one isn’t being kept. Reload to take up the saved one."
    </p>
    <button class="small" on.click={ask_to_keep_this_garden()}>"Keep this one"</button>
  </div>
}

action ask_to_keep_this_garden() {
  skip if running

  is_sure = await dialog.confirm(
    "Keep this calendar instead?",
    detail: "It will replace the one that the other tab saved.",
    accept: "Replace it",
    decline: "Leave it",
    is_destructive: true,
  )
  if is_sure { player.keep_this_garden() }
}
