// SURVEY, alone and while the village changes.
import tasks
import server/scenarios
import ../fixtures { dull_day, good_day, log_of, three_days, with_standby, worn_day }
import ../main { with_server }
import ./crew { add_home, add_kit, add_to_char, lose_a_day_of_d, send, upload, with_foggy_village }

with scenarios

test "a survey lists faults, then unknown, weather and none, with the darkest first in each" {
  with_foggy_village(() => {
    add_to_char("w", log_of(good_day + dull_day() + dull_day()))
    add_to_char("n", [])
    add_to_char("f", three_days(good_day))
    add_to_char("e", three_days(dull_day(399)))
    expect send("crew", "SURVEY char") == """
      OK 8
      e verdict=panel dark=3 lit=0 full=0 unchecked=0 from=2027-01-01 to=2027-01-03
      w verdict=weather,battery dark=2 lit=1 full=1 unchecked=0 from=2027-01-01 to=2027-01-03
      n verdict=unknown dark=0 lit=0 full=0 unchecked=0
      a verdict=weather dark=3 lit=0 full=0 unchecked=0 from=2027-01-01 to=2027-01-03
      b verdict=weather dark=3 lit=0 full=0 unchecked=0 from=2027-01-01 to=2027-01-03
      c verdict=weather dark=3 lit=0 full=0 unchecked=0 from=2027-01-01 to=2027-01-03
      d verdict=weather dark=3 lit=0 full=0 unchecked=0 from=2027-01-01 to=2027-01-03
      f verdict=none dark=0 lit=3 full=3 unchecked=0 from=2027-01-01 to=2027-01-03
      """

    lines = send("crew", "SURVEY char 2027-01-01 2027-01-01").lines()[1..]
    expect lines.map(line => line.cut(' ').0).join(" ") == "e n a b c d f w"
    expect lines[7]
      == "w verdict=none dark=0 lit=1 full=1 unchecked=0 from=2027-01-01 to=2027-01-01"
  })
}

test "a survey shows unchecked days, least_a and doubted readings" {
  with_foggy_village(() => {
    lose_a_day_of_d(is_doubted: true)
    lines = send("crew", "SURVEY char").lines()
    expect lines[1]
      == "a verdict=panel dark=3 lit=0 full=0 unchecked=1 from=2027-01-01 to=2027-01-03"
    expect lines.last()
      == "d verdict=weather dark=2 lit=0 full=0 unchecked=0 from=2027-01-01 to=2027-01-03 doubted=288"

    add_home("rahima", with_standby(three_days(worn_day(120))))
    expect upload("crew", ["2027-01-02T22:01:00+06:00 5 0 0"]).starts_with("OK added=1 ")
    expect send("crew", "JOIN rahima haor") == "OK kits=1"
    expect send("crew", "SURVEY haor 2027-01-03 2027-01-09")
      == "OK 1\nrahima verdict=unknown dark=0 lit=1 full=1 unchecked=0 from=2027-01-03 to=2027-01-03 "
        + "least_a=0.040 doubted=1"
  })
}

test "SURVEY needs a village with a kit, and real dates in order" {
  with_server(() => {
    add_kit("a")
    expect send("crew", "SURVEY a").starts_with("ERR missing ")
    for asked in ["", "x/y", "char 2027-01-01", "char 2027-01-03 2027-01-01"] {
      expect send("crew", "SURVEY {asked}").starts_with("ERR bad ")
    }
  })
}

test "a survey during a LEAVE and a FORGET shows the village at one moment" {
  with_foggy_village(() => {
    (during, _, _) = simulate(
      only: [],
      () => tasks.all(
        () => send("one", "SURVEY char 2027-01-01 2027-01-01"),
        () => send("two", "LEAVE d"),
        () => send("three", "FORGET d 2027-01-01 2027-01-03"),
      ),
    )
    verdicts = during.lines()[1..].map(line => line.words().list()[..2].join(" ")).join(", ")
    expect verdicts.replace("verdict=", "") is "a weather, b weather, c weather, d weather"
      | "a panel, b panel, c panel, d unknown" | "a panel, b panel, c panel"
  })
}

test "kits that join at the same time are each counted once, and each survey sees its own JOIN" {
  with_server(() => {
    names = ["a", "b", "c"]
    for name in names { add_kit(name) }
    replies = simulate(only: [], () => tasks.map(names, name => {
      joined = send(name, "JOIN {name} char")
      expect send(name, "SURVEY char").count("\n{name} verdict=unknown ") == 1
      joined
    }))

    expect replies.sorted() == ["OK kits=1", "OK kits=2", "OK kits=3"]
  })
}
