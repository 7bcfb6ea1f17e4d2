// An address is read only for its times, and its numbers and initials are none.
import ./calendar { Minute }
import ./generators { any_english_time, any_of }
import ./reading { Reading, read_address }
import ./trials { remarks_after, times_in }

expect read_address("2 May Road").dates == []

test "a house's number isn't a time" {
  expect read_address("7-30, Morning Glory Lane") == Reading { other_numbers: ["7", "30"] }
  expect read_address("प्लॉट ७-३०, सायं ६ बजे")
    == Reading { times: [:exact(18 * 60)], other_numbers: ["7", "30"] }
}

test "a street's initials aren't a.m. or p.m." {
  (english, hindi) = each(
    ("12A, M.G. Road, Jaipur", "१२ए, एम.जी. रोड, जयपुर"),
    ("14 P.M. Road, Fort", "१४ पी.एम. रोड, फोर्ट"),
  )
  expect remarks_after(:venue, english, hindi) == []
}

test "an address gives just the time that's written in it" (house: u8, minute: Minute) {
  street =
    any_of("M.G. Road|M.I. Road|M G Marg|M.B.S. Nagar|M Block|P.M. Road|A.M. Street|Mall Road")
  address =
    any_of("{house}{any_of("|A|-A| A|P|/A")}{any_of(", | ")}{street}|{house}, A.M. Jain Hall")
  expect times_in(address) == []
  text = "{address}, from {any_english_time(minute)}{any_of("| A bus will wait| I hope|, Block B|, {street}")}"
  expect times_in(text) == [:exact(minute)]
}
