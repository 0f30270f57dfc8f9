// The planting calendar, which shows a year of verses and traces each note to the speck it came
// from.
import icons { Icon }
import page
import ./almanac { VerseNumber }
import ./bristles { Place, Side }
import ./dots { DotRow, across, down }
import ./encore { EncoreButton }
import ./keep_button { KeepButton }
import ./player
import ./tune_rules { Tune }
import ./verse { Verse }

pub view Calendar() {
  // This is none while the calendar follows the garden.
  var turned_to: Int? = none
  live first_year = almanac.year(player.harvests.first()?.number else player.verse.number)
  live this_year = almanac.year(player.verse.number)
  live year = (@turned_to else @this_year).clamp(@first_year, @this_year)

  // This is noted as the focus arrives, since :focus-visible lapses while another window is in use.
  var came_by_keyboard = false

  // A view's task runs before it's drawn, so the old year's buttons are still there to be asked.
  task keep_keyboard_place {
    restart on @this_year

    if @turned_to is none and @came_by_keyboard and is_row_focused() { turn_to(@this_year - 1) }
  }

  // A new packet takes away the year that the calendar was turned to, so it follows again.
  task follow_new_packet {
    restart on @this_year

    if @year == @this_year { @turned_to = none }
  }

  // At either end the button is only marked as disabled, so that it keeps the focus.
  fn turn_to(wanted: Int) {
    if wanted < @first_year { return }
    @turned_to = if wanted < @this_year { wanted } else { none }
  }

  <header>
    <h2>"Planting Calendar"</h2>
    <button
      class="icon small"
      aria-label="Earlier year"
      aria-disabled={@year == @first_year}
      on.click={turn_to(@year - 1)}
    >
      <Icon name={icons.chevron_left}/>
    </button>
    <b class="year">"Year {@year}"</b>
    <button
      class="icon small"
      aria-label="Later year"
      aria-disabled={@year == @this_year}
      on.click={turn_to(@year + 1)}
    >
      <Icon name={icons.chevron_right}/>
    </button>
  </header>
  <div class="headings" aria-hidden="true">
    <span>"Sown"</span>
    <span>"Variety"</span>
    <span class="arms"><span class="low">"Low arm"</span><span class="high">"High arm"</span></span>
  </div>
  <ol
    aria-label="The verses of year {@year}"
    on.focusin={@came_by_keyboard = page.exists("ol .buttons > :focus-visible")}
    on.keydown={if event.key is "Enter" | " " { @came_by_keyboard = true }}
  >
    for number in almanac.page_of(@year) {
      <Month number={number} is_last_years={almanac.year(number) < @year}/>
    }
  </ol>
  <p class="legend">
    <span><Swatch shown={:eaten}/>"eaten"</span>
    <span><Swatch shown={:missed}/>"left a speck"</span>
    <span><Swatch shown={:growing}/>"growing now"</span>
    <span>"Lines lead back to the parent."</span>
  </p>
}

// A dot from each arm, styled by the same rules as the calendar's own.
view Swatch(shown: Fate) {
  <svg viewBox="0 0 24 12" aria-hidden="true">
    <circle class="low {shown.name}" cx="6" cy="6" r="4.6"/>
    <circle class="high {shown.name}" cx="18" cy="6" r="4.6"/>
  </svg>
}

fn is_row_focused() -> Bool {
  Window.find("ol .buttons > *", "").any(((_, has_focus)) => has_focus)
}

view Month(number: VerseNumber, is_last_years: Bool) {
  live verse = player.find_verse(number)
  live child = player.find_verse(number + 1)

  <li
    class={almanac.season(number).name}
    class.blank={@verse is none}
    aria-current={player.heard_number == Int(number)}
  >
    <span class="month">
      {almanac.month(number).first_bytes(3)}
      if is_last_years { " " <em>"last year"</em> }
    </span>
    if @verse is some(verse) {
      <span class="variety">
        <b>{verse.name().text()}</b>
        <small>"No. {number}, from {origin(verse)}"</small>
      </span>
      <DotRow class="beds" low={verse.low.places()} high={verse.high.places()}>
        for side in Side.all { <Bed verse={verse} child={@child} side={side}/> }
      </DotRow>
      if @child is not none {
        <span class="buttons">
          <EncoreButton wanted={:harvest(verse)} title="No. {number}"/>
          <KeepButton wanted={Tune.of(verse)} title="No. {number}"/>
        </span>
      }
    }
  </li>
}

fn origin(verse: Verse) -> Text {
  if verse.is_sown() {
    "the tin"
  } else if verse.number == 1 {
    "the packet"
  } else {
    "No. {verse.number - 1}"
  }
}

// One arm's notes, as a row of plants. Its lines begin at the dots of the month above.
view Bed(verse: Verse, child: Verse?, side: Side) {
  colonies = verse.arm(side).colonies

  <g class={side.name}>
    if verse.number > 1 and not verse.is_sown() {
      for colony in colonies {
        <line
          class.sprout={colony.source != colony.place}
          x1="{across(side, colony.source)}%"
          y1="{down(colony.source) - 100.0}%"
          x2="{across(side, colony.place)}%"
          y2="{down(colony.place)}%"
        />
      }
    }
    for colony in colonies {
      <circle
        class={fate(child, side, colony.place).name}
        cx="{across(side, colony.place)}%"
        cy="{down(colony.place)}%"
        r="{1.3 + F64(colony.ripeness) / 125.0}%"
      />
    }
  </g>
}

type Fate = growing | missed | eaten

fn fate(child: Verse?, side: Side, place: Place) -> Fate {
  next = child else return :growing
  if next.is_sown() { return :eaten }
  if next.arm(side).colonies.any(colony => colony.source == place) { :missed } else { :eaten }
}
