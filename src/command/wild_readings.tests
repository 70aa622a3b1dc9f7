// Which readings are rejected as wild, and when the blame isn't clear.
import server/scenarios
import ../main { check_report }

test "a reading that's clearly the wild one is rejected, with no warning" with scenarios {
  check_report("clearly_wild")
}

test "a sound reading isn't rejected along with a wild one" with scenarios {
  check_report("wild_beside_sound")
}

test "a sound reading isn't rejected where nothing then fits" with scenarios {
  check_report("nothing_else_fits")
}

test "a sound reading isn't rejected for a wild one at another station" with scenarios {
  check_report("wild_at_another_station")
}

test "a depth isn't pinned down if another reading could be the wild one" with scenarios {
  check_report("rival")
}

test "a rival is named by its line, though a faulty line comes before it" with scenarios {
  check_report("rival_after_faulty_line")
}

test "a rival leaves any other verdict as it is" with scenarios {
  check_report("rival_and_wide_range")
}
