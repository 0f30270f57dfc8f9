import ./helpers { grown_tunes, tune_on }

expect encode(tune_on([0, 6, 1], [2, 6, 12, 3], habit: 2)) == "tune=agb-cgmd-Dwarf-Murmur"
expect is_for_tune("tune=") and is_for_tune("t") and not is_for_tune("") and not is_for_tune("top")

test "every harvest's link reads back, and no link that's cut short is read" {
  for shared in grown_tunes(120) {
    whole = encode(shared)
    expect decode(whole) == shared
    for size in 1..whole.size {
      expect is_for_tune(whole[..size]) and decode(whole[..size]) is none
    }
  }
}

test "a link that breaks the rules of a harvest isn't read" {
  expect decode("tune=agb-cgkdefh-Dwarf-Lullaby") is not none
  expect decode(
    each(
      "tune=agbc-cgkdefh-Dwarf-Lullaby",
      "tune=ag-cgkd-Dwarf-Lullaby",
      "tune=agb-cgk-Dwarf-Lullaby",
      "tune=--Dwarf-Lullaby",
      "tune=agbb-cgkd-Dwarf-Lullaby",
      "tune=agm-cgkd-Dwarf-Lullaby",
      "tune=agb-cgmn-Dwarf-Lullaby",
      "tune=aGb-cgkd-Dwarf-Lullaby",
      "tune=aéb-cgkd-Dwarf-Lullaby",
      "tune=agb-cgkd-Lullaby-Dwarf",
      "tune=agb-cgkd-Dwarf-Lullaby-",
      "tune=agb-cgkd-Buy-Kelp",
    )
  ) is none
}

test "whatever is read from a link is written the same way again" (
  low: List<Place>,
  high: List<Place>,
  junk: Text,
) {
  for fragment in ["tune={letters(low)}-{letters(high)}-Pale-Air", "tune=agb{junk}-cgkd-Pale-Air"] {
    if decode(fragment) is some(found) { expect encode(found) == fragment }
  }
}
