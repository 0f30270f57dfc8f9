import json
import test_tabs { BrowserTab, css, open_blank_tab, open_tab, role, wait }
import ./calendar_rules { Saved }
import ./helpers {
  FakeSpeaker, bristles_rung, bristles_with, fill_tin, grown_garden, grown_tunes, marked_at,
  notes_of, open_saved, tin_dots, tin_names,
}
import ./rhythm { beat_length }
import ./speaker { Speaker }

with test_tabs, Speaker = FakeSpeaker {}

const unreadable = "This link's tune couldn't be read"

// The path and fragment of the link that Share gives for a garden's No. 4.
fn link_to_fourth() -> Text {
  tab = open_saved(grown_garden(4))
  tab.click("Keep No. 4")
  tab.click("Share Dwarf Lullaby")
  address = tab.value("Link to Dwarf Lullaby")
  tab.click("Copy")
  expect tab.copied() == address and address.starts_with("http")
  tab.close()
  "/#{address.cut('#').1 else panic("it holds no tune")}"
}

// Another browser, whose own No. 3 is growing.
fn visitor() -> BrowserTab {
  tab = open_blank_tab(browser: "phone")
  tab.store(:local, "garden", json.encode(Saved.of(grown_garden(2))))
  tab
}

test "a shared link offers its tune, which is played on its bristles and saved only by Keep" {
  set_time_limit(120s)
  address = link_to_fourth()
  notes = notes_of(grown_garden(4).harvests[3])
  tab = visitor()
  calendar = tab.stored(:local, "garden")
  tab.visit(address)
  tab.set_frame_rate(1)
  expect tab.texts(css(".offer .name")) == ["Dwarf Lullaby"]
  expect marked_at(tab, ".offer .note") == notes and tab.is_visible("No. 3 · Pale Lullaby")

  tab.click("Hear the offered Dwarf Lullaby")
  wait(beat_length * 32)
  expect tab.texts(css(".ribbon")) == ["Dwarf Lullaby"] and bristles_with(tab, "cluster") == notes
  expect Set.of(bristles_rung()) == Set.of(notes)
  expect tab.stored(:local, "garden") == calendar and tab.stored(:unsent, "tin") is none

  tab.click("Keep the offered Dwarf Lullaby")
  expect tin_names(tab) == ["Dwarf Lullaby"] and tin_dots(tab, 1) == notes
  expect tab.name_of(css(".requested")) == "Stop the offered Dwarf Lullaby"
  expect open_tab(address, browser: "phone").is_visible("Kept the offered Dwarf Lullaby")
}

test "a link that's cut short or has eleven notes says so, and the page opens as usual" {
  whole = "/#{link.encode(grown_tunes(4)[3])}"
  tab = visitor()
  tab.visit(each("{whole[..whole.size - 1]}", "/#tune=agbc-cgkdefh-Dwarf-Lullaby", "/#tune=%"))
  expect tab.texts(role(:alert)) == [unreadable] and tab.count(css(".offer")) == 0
  expect tab.is_visible("No. 3 · Pale Lullaby")
  tab.click("Dismiss")
  expect tab.count(role(:alert)) == 0
}

test "the offer's Keep says when the tin is full" {
  tab = visitor()
  tab.visit("/#tune=agb-cgkd-Wild-Air")
  fill_tin(tab, grown_tunes(24))
  tab.click("Keep the offered Wild Air")
  expect tab.is_visible("The tin is full. Throw a tune out to make room.")
  expect tab.is_visible("Keep the offered Wild Air") and not tin_names(tab).has("Wild Air")
}

test "the offer's largest button is its primary one, and says Hear, or Stop while it plays" {
  set_time_limit(120s)
  tab = open_blank_tab()
  tab.resize(390, 800)
  tab.visit("/#tune=agb-cgkdefh-Midnight-Hornpipe")
  tab.set_frame_rate(1)
  button = css(".offer .primary")
  for word in ["Hear", "Stop", "Hear"] {
    expect tab.texts(button) == [word]
    expect tab.name_of(button) == "{word} the offered Midnight Hornpipe"
    box = tab.bounding_box(button)
    for other in tab.bounding_boxes(css(".offer button:not(.primary)")) {
      expect box.width > other.width and box.height >= other.height
    }

    tab.click(button)
  }

  wait(beat_length * 66)
  expect tab.texts(button) == ["Hear"]
}

test "the offer is in view at once, and Dismiss hands the keyboard on and saves nothing" {
  set_time_limit(120s)
  (width, height) = each((320, 568), (375, 667), (1366, 650))
  tab = visitor()
  tab.resize(width, height)
  tab.visit("/#tune=agb-cgkdefh-Midnight-Hornpipe")
  offer = tab.bounding_box(css(".offer"))
  expect offer.y >= 0.0 and offer.y + offer.height < 200.0
  expect not tab.overflows_horizontally(css("html, .offer"))
  tab.press_in("Dismiss", "enter")
  expect tab.count(css(".offer")) == 0 and tab.is_focused("Listen") and tab.address() == "/"
  expect tab.stored(:unsent, "tin") is none
}

test "an offer that's dismissed while it plays is played to its end" {
  tab = open_saved(grown_garden(14))
  tab.visit("/#tune=agb-cgkdhj-Dwarf-Lullaby")
  tab.set_frame_rate(1)
  tab.click("Hear the offered Dwarf Lullaby")
  wait(2s)
  tab.click("Dismiss")
  wait(6s)
  expect tab.count(css(".offer")) == 0 and tab.texts(css(".ribbon")) == ["Dwarf Lullaby"]
  expect tab.texts(css(".progress")) == ["Played from a link, while No. 15 waits."]
  wait(1s)
  expect tab.texts(css(".ribbon")) == ["No. 15 · Golden Reel"]
}

test "a link that's pasted into an open page is offered at its top, and the garden plays on" {
  set_time_limit(120s)
  tab = open_saved(grown_garden(14))
  tab.resize(390, 800)
  tab.click("Keep No. 13")
  tab.click("Listen")
  wait(10s)
  sprouted = bristles_with(tab, "cluster")
  expect sprouted.size > 5

  for (tune, name) in [
    ("agb-cgkdhj-Dwarf-Lullaby", "Dwarf Lullaby"),
    ("agb-cgkd-Wild-Air", "Wild Air"),
  ] {
    tab.focus("New packet")
    tab.scroll_by("New packet", 0.0, 10_000.0)
    expect tab.bounding_box(css("main")).y < -800.0
    tab.visit("/#tune={tune}")
    expect tab.bounding_box(css("main")).y == 0.0 and tab.texts(css(".offer .name")) == [name]
    expect tab.is_visible("Mute") and tab.is_visible("No. 15 · Golden Reel")
    expect bristles_with(tab, "cluster") == sprouted and tin_names(tab) == ["Woolly Nocturne"]
  }
}
