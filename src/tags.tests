import ./samples { january }

test "a tag is found in a Message-ID or a subject" {
  tag = Tag { topic: each(Topic.card("0123456789ab"), Topic.sheet("my-deck")), day: january(7) }
  expect find_tag(each("{tag}@example.com", "Re: vocab-list [{tag}] (was: x)")) == tag
  expect find_tag("vocab-2020-02-02-ffff [{tag}]") == tag
  expect find_tag(each("", "vocab-", "vocab-2027-02-30-ab", "2027-01-07-ab")) is none
}
