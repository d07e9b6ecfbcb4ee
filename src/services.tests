import ./helpers { Coordinates, midnight, shifted }
import ./sky { Place }

const limits = `"max_radius":1,"max_error":2,"max_rate":360,"max_rate_error":36`

const row =
  `{"id":"x","ra":10,"dec":-20,"error":2,"east_rate":216,"north_rate":-288,"rate_error":36}`

const info = Info {
  epoch: none,
  max_radius: 1.0,
  max_error: 2.0,
  max_rate: 360.0,
  max_rate_error: 36.0,
}

const terms = Terms {
  epochs: :on_request,
  extremes: Extremes { error: 2.0, rate: 0.1, rate_error: 0.01, rounding: 1.0 },
  max_radius: 3600.0,
}

fn asteroids() -> Service { asteroid_service("https://asteroids.example/v1", "I41") }

fn page(rows: Str) -> Text {
  `{"epoch":"2027-01-09T00:00:00Z","truncated":false,"objects":[` + rows + "]}"
}

fn answer_to(take replies: List<web.SendResult>) -> Answer {
  with Http = web.FakeHttp { replies } {
    asteroids().search(info, Circle { center: Place.at(10.0, -20.0), radius: 36.0 }, midnight())
  }
}

test "a service's terms are read in its own units" {
  with_epoch = web.reply(200, `{"epoch":"2027-01-09T00:00:00Z",` + limits + "}")
  without = web.reply(200, "\{{limits}}")
  with Http = web.FakeHttp { replies: [without, with_epoch, without] } {
    expect asteroids().terms(asteroids().info()) == terms

    stars = star_catalog("https://stars.example")
    found = stars.terms(stars.info())
    expect found.epochs == :fixed(midnight()) and found.extremes.rate == 360.0 / (365.25 * 86_400.0)
    expect stars.terms(stars.info()) fails Trouble {
      reason: "its answer to /info has no epoch",
      status: none,
    }
  }
}

test "a search names the observatory, and never a right ascension of 360" {
  var http = web.FakeHttp { replies: [web.reply(200, page(""))] }
  with Http = edit http {
    circle = Circle { center: Place.at(359.999_999_999_9, -20.0), radius: 36.0 }
    expect asteroids().search(info, circle, midnight()) == :complete([])
  }

  expect http.sent[0].url
    == "https://asteroids.example/v1/search?observatory=I41&ra=0.000000000&dec=-20.000000000&radius=0.010000000&epoch=2027-01-09T00%3A00%3A00.000Z"
}

test "a whole answer gives its objects, after a retry if need be" {
  :complete(listed) = answer_to([web.reply(503), web.reply(200, page(row))]) else panic("an answer")
  [object] = listed else panic("one object")
  expect object.id == "x" and object.east_rate == 0.06 and object.north_rate == -0.08
}

test "an answer that's truncated or too large is an overflow" {
  expect answer_to([web.reply(200, page(row).replace("false", "true"))]) == :overflow
  expect answer_to([:too_large(200, :body)]) == :overflow
  expect answer_to([:too_large(404, :body)]) is :failed(_)
}

test "an answer may say that it's truncated and nothing else" {
  expect answer_to([web.reply(200, `{"truncated":true}`)]) == :overflow
}

test "nothing else in a truncated answer matters, since none of it is used" {
  epoch =
    each("", `"epoch":null,`, `"epoch":"2027-01-09T00:00:00Z",`, `"epoch":"1999-01-01T00:00:00Z",`)
  rows = each(row, "", "\{\}", row.replace("216", "null"), row.replace("216", "217"))
  objects = each("", `,"objects":null`, ",\"objects\":[{rows}]")
  expect answer_to([web.reply(200, "\{{epoch}\"truncated\":true{objects}\}")]) == :overflow
}

test "a 404 is the edge of the service's sky, whatever its body holds" {
  expect answer_to([web.reply(404, each("", page(row)))]) == :past_edge
}

test "an answer that can't be trusted is a failure, and not an empty sky" {
  whole = page(row)
  (status, body, reason) = each(
    (400, whole, "status 400"),
    (206, whole, "status 206"),
    (200, "<html>", "can't be read"),
    (200, whole.replace("]}", ""), "can't be read"),
    (200, whole.replace(`"truncated":false,`, ""), "truncated"),
    (200, whole.replace("objects", "rows"), "objects"),
    (200, whole.replace("T00:00", "T00:10"), "positions for"),
    (200, whole.replace(`"dec":-20`, `"dec":-91`), "dec"),
    (200, whole.replace(`"dec":-20`, `"dec":20`), "outside the circle"),
    (200, whole.replace("216", `"NaN"`), "can't be read"),
    (200, whole.replace("-288", `"NaN"`), "can't be read"),
    (200, whole.replace("216", "1e999"), "can't be read"),
  )
  expect answer_to([web.reply(u16(status), body)]) is :failed(why) and why.contains(reason)
}

test "an object beyond a limit is a breach, whatever else is wrong with the answer" {
  (within, beyond, reason) = each(
    (`"error":2`, `"error":2.1`, "max_error is 2, but it lists y at 2.1"),
    (`"rate_error":36`, `"rate_error":37`, "max_rate_error is 36, but it lists y at 37"),
    (`216,"north_rate":-288`, `219,"north_rate":-292`, "max_rate is 360, but it lists y at 365"),
    ("216", "217", "max_rate is 360, but it lists y at {217.0.hypot(288.0)}"),
  )
  rogue = row.replace(`"x"`, `"y"`).replace(within, beyond)
  stray = row.replace(`"dec":-20`, `"dec":20`)
  rows = each(
    rogue,
    "{row},{rogue}",
    "{stray},{rogue}",
    "{rogue},{stray}",
    rogue.replace(`"dec":-20`, `"dec":20`),
  )
  body = page(rows).replace("T00:00", each("T00:00", "T00:10"))
  expect answer_to([web.reply(200, body)]) fails Breach { reason: "its /info says that {reason}" }
}

test "nothing in an answer that's refused or can't be read is a breach" {
  rogue = row.replace("216", "217")
  (status, body) = each(
    (400, page(rogue)),
    (200, page(rogue).replace("]}", "")),
    (200, page(rogue).replace(`"truncated":false,`, "")),
    (200, page("{rogue},\{\}")),
  )
  expect answer_to([web.reply(u16(status), body)]) is :failed(_)
}

test "a speed that's exactly at the limit is allowed, however it rounds" {
  tenths = each(1..200)
  (east, north, most) = (F64(3 * tenths) / 10.0, F64(4 * tenths) / 10.0, F64(5 * tenths) / 10.0)
  body = page(row.replace(`216,"north_rate":-288`, "{east},\"north_rate\":{north}"))
  circle = Circle { center: Place.at(10.0, -20.0), radius: 36.0 }
  with Http = web.FakeHttp { replies: [web.reply(200, body)] } {
    expect asteroids().search(Info { ..info, max_rate: most }, circle, midnight()) is :complete(_)
  }
}

test "an object may be an arcsecond outside the circle, and no more" {
  (east, north) = each((1.0, 0.0), (-1.0, 0.0), (0.0, 1.0), (0.0, -1.0))
  (out, is_trusted) = each((35.0, true), (36.99, true), (37.01, false))
  point = shifted(Coordinates { ra: 10.0, dec: -20.0 }, east * out, north * out)
  moved = row.replace(`"ra":10,"dec":-20`, "\"ra\":{point.ra},\"dec\":{point.dec}")

  // The stray object isn't the first, so every row has to be looked at.
  answer = answer_to([web.reply(200, page("{row},{moved}"))])
  if is_trusted {
    expect answer is :complete(listed) and listed.size == 2
  } else {
    expect answer == :failed("x is outside the circle that was asked for")
  }
}

// A call is tried three times before it counts as a miss.
fn miss(status: u16) -> List<web.SendResult> { List.filled(3, web.reply(status)) }

const not_asked: Answer = :failed("it wasn't asked, after it was unavailable 10 times in a row")

test "a service is given up on at its tenth miss in a row" {
  status = each(u16(429), 502, 503, 504)
  for _ in 0..10 {
    expect answer_to(miss(status)) == :failed("it answered with status {status}")
  }

  expect answer_to([web.reply(200, page(""))]) == not_asked
}

test "any answer from a service starts its count of misses again" {
  sign_of_life =
    each(web.reply(200, page("")), web.reply(404), web.reply(500), :too_large(200, :body))
  for _ in 0..3 {
    for _ in 0..9 {
      expect answer_to(miss(503)) == :failed("it answered with status 503")
    }

    expect answer_to(List.filled(3, sign_of_life)) != not_asked
  }
}
