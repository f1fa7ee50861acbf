import ./helpers { guess }
import ./scorecard { Try }

fn read_query(show: ShowNumber, query: Str) -> Link? {
  parts = query[1..].split('&').list()
  Link.read(show, name => parts.filter_map(part => Text(try part.strip_prefix("{name}="))).first())
}

const corner = Link {
  show: 412,
  act: :rehearsal,
  spot: Spot { along: -200, height: 40 },
  is_through_lamp: true,
}

expect corner.query() == "?show=412&heap=1&along=-200&height=40&view=lamp"
expect read_query(412, "?view=lamp&height=40&from=ada&along=-200&heap=1&show=412") == corner

test "every link that can be copied reads back as itself" (link: Link) {
  expect read_query(link.show, link.query()) == link
}

test "a link is ignored if a part is missing, or couldn't have been copied" {
  (part, wrongs) = each(
    ("heap=1", "0 6 -1 01 +1 1.0 rehearsal -9223372036854775808"),
    ("along=-200", "201 -201 1.5 -0 007 +7 1e2 99999999999999999999"),
    ("height=40", "39 171 -40 040 40cm"),
    ("view=lamp", "wall Lamp lamps 1"),
  )
  name = part.cut('=').0
  expect read_query(412, corner.query().replace("&{part}", "")) is none
  expect read_query(412, corner.query().replace(part, "{name}=")) is none
  for wrong in wrongs.split(' ') {
    expect read_query(412, corner.query().replace(part, "{name}={wrong}")) is none
  }
}

test "a link opens only a heap that's on the card, and its mark is still the try's" {
  card = Scorecard.replay(412, [Try { spot: guess }])
  round = corner.round_on(card) else panic("the rehearsal has been tried")
  expect round.lamp == corner.spot and round.mark?.spot == guess and round.points() == 77
  expect Link { ..corner, act: :matinee }.round_on(card) is none
  expect Link { ..corner, show: 7 }.round_on(card) is none
}
