import test_tabs { css, wait }
import ../helpers/page { call_helpers, open_plot, text_of }
import ../helpers/plots { Plot, with_rope }

with test_tabs

test "the turnip comes out with the first helper who brings the pull up to its weight and grip" {
  tab = open_plot(Plot { day: 42 })
  tab.click("Fetch the rope")

  // It weighs 480 and the grip is 116. Nine helpers pull 570, and the tenth brings that to 625.
  call_helpers(tab, 9)
  expect text_of(tab, ".figures dd") == "480 kg | ? | 570 kg"
  expect tab.is_visible("They pulled and pulled, but the turnip would not come out.")
  tab.click("Call Pasha")
  expect tab.is_visible("Has anyone tried a spade?") and not tab.is_visible(css(".verdict"))
  wait(1500ms)
  expect text_of(tab, ".figures dd") == "480 kg | 116 kg | 625 kg"

  // Under a sky that's always cloudy, the Colonel can water as often as Ivan, and both get 539.
  expect text_of(tab, ".verdict h2, .placing")
    == "Third prize | Place 3, with a score of 480. Ivan and the Colonel won."
  expect text_of(tab, ".verdict p")
    == "It took 6 relatives and 4 pets, and came up with not a crack on it."
  expect tab.texts(css(".rope li span"))[..4] == ["Grandpa", "+90 kg", "Grandma", "+70 kg"]
  expect tab.count(css(".rope li")) == 10 and tab.count(css("#onward")) == 0
}

test "a double click calls one helper, and a reload keeps them on the rope" {
  tab = open_plot(Plot { day: 42 })
  tab.click("Fetch the rope")
  tab.double_click("Call Grandpa")
  tab.reload()
  expect tab.count(css(".rope li")) == 1 and tab.is_visible("Call Grandma")
}

test "an early harvest is asked about first, and doesn't open the crack that was coming" {
  tab = open_plot(Plot { stretches: [(1, 400)] })
  tab.click("Harvest early")
  tab.click("Keep growing")
  expect text_of(tab, ".date") == "Day 21 of 42"
  tab.click("Harvest early")
  tab.click("Fetch the rope")
  expect text_of(tab, ".date") == "Harvest day" and text_of(tab, ".weight") == "480 kg"
  expect tab.count(css(".alarming")) == 0
}

test "the sister's pods improve the seed that starts the next year" {
  tab = open_plot(Plot { day: 42, flesh: 4000, cracked: [2], ripeness: 89 })
  tab.click("Fetch the rope")
  call_helpers(tab, 1)
  expect text_of(tab, ".verdict p") == "It took 1 relative, and came up with 1 crack."
  expect text_of(tab, ".next-seed small") == "Vigor 2, suppleness 0 | Vigor 0, suppleness 2"
  tab.click("Sow for suppleness: more stretch")
  expect text_of(tab, "hgroup p") == "Year 2 · Day 1 of 42" and tab.is_focused("Next day")
  expect (tab.stored(:local, "turnip") else "").contains(`"vigor":0,"suppleness":2`)
}

test "a seed at the top grade of vigor isn't offered more sugar" {
  tab = open_plot(Plot { day: 42, flesh: 4000, ripeness: 90, vigor: 9 })
  tab.click("Fetch the rope")
  call_helpers(tab, 1)
  expect text_of(tab, ".next-seed small") == "Vigor 9, suppleness 3"
}

test "a virtue is offered exactly when it would gain, and there's always a seed to sow" {
  set_time_limit(120s)
  tab = open_plot(Plot {})
  tab.set_frame_rate(1)
  for pods in [0, 1, 3] {
    for vigor in [0, 8, 9] {
      for suppleness in [0, 8, 9] {
        plot = Plot { day: 42, flesh: 4000, ripeness: 30 * pods, vigor, suppleness }
        tab.store(:local, "turnip", with_rope(plot, 1))
        var offers = List<Text>()
        if pods > 0 and vigor < 9 {
          offers.push(
            "Sow for vigor: more sugar Vigor {min(vigor + pods, 9)}, suppleness {suppleness}"
          )
        }

        if pods > 0 and suppleness < 9 {
          offers.push(
            "Sow for suppleness: more stretch Vigor {vigor}, suppleness {min(suppleness + pods, 9)}"
          )
        }

        if offers.is_empty() {
          offers.push("Sow her seed Vigor {vigor}, suppleness {suppleness}")
        }

        expect tab.texts(css(".next-seed button")) == offers
      }
    }
  }
}

test "a seed at the top of both grades is as good as it gets, and only such a seed" {
  tab = open_plot(Plot {})
  promise = "The sister plant ripened 1 pod. Each makes her seed a grade better, up to grade 9."
  for (vigor, suppleness, pods, said) in [
    (9, 9, 1, "The sister plant ripened 1 pod, but the seed is as good as it gets."),
    (9, 9, 0, "The sister plant ripened no pods, but the seed is as good as it gets."),
    (9, 8, 1, promise),
    (8, 9, 1, promise),
  ] {
    plot = Plot { day: 42, flesh: 4000, ripeness: 30 * pods, vigor, suppleness }
    tab.store(:local, "turnip", with_rope(plot, 1))
    expect text_of(tab, ".next-seed p") == said
  }
}

test "a neglected sister still gives a seed" {
  tab = open_plot(Plot { day: 42, flesh: 4000 })
  tab.click("Fetch the rope")
  call_helpers(tab, 1)
  tab.click("Sow her seed")
  expect text_of(tab, "hgroup p") == "Year 2 · Day 1 of 42"
}

test "a giant takes the whole household and some cousins, and the heaps hold it back too" {
  tab = open_plot(Plot { day: 41, flesh: 14_000, cracked: [7] })
  tab.set_frame_rate(2)
  tab.click("Heap right")
  tab.click("Heap left")
  tab.click("Harvest early")
  tab.click("Fetch the rope")

  // It weighs 1,262, and the grip is 20 + 252 + 40. One cousin brings the pull to 1,400.
  call_helpers(tab, 15)
  expect text_of(tab, ".figures dd") == "1,262 kg | ? | 1,400 kg"
  call_helpers(tab, 1)
  expect text_of(tab, ".figures dd") == "1,262 kg | 312 kg | 1,600 kg"
  strengths = [90, 70, 45, 40, 20, 5, 130, 110, 60, 55, 15, 100, 220, 240, 200, 200]
  expect tab.texts(css(".rope li span:last-child")) == strengths.map(kilos => "+{kilos} kg")
  expect text_of(tab, ".speech span") == "A distant cousin took hold, and out came the turnip!"
  expect text_of(tab, ".verdict p") == "It took 9 relatives and 7 pets, and came up with 1 crack."
  tab.click("Almanac")
  expect text_of(tab, "tbody td") == "1 | 1262 | 1 | 16 | 1198 | 1 | County champion"
}

test "a yes to an early harvest doesn't pull up a seedling that another tab has since sown" {
  tab = open_plot(Plot {})
  tab.click("Harvest early")
  tab.store(:local, "turnip", Plot { day: 1, flesh: 1800, years: [(480, 0, 10)] }.json())
  tab.click("Fetch the rope")
  expect text_of(tab, "hgroup p") == "Year 2 · Day 2 of 42"
}
